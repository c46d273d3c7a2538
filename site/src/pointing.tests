// Ways for the page tests to press and drag, with a mouse or a finger. They're all made of `hold`,
// `move_to` and `let_go`.
import test_tabs { BrowserTab, css, wait }
import ./reading { number_in }

pub type Pointer = mouse | finger

// Pixels across and down from an element's top left corner.
pub type Spot = (F64, F64)

// Presses the first spot, whatever is on top there, and moves through the rest without letting go.
pub fn hold(tab: BrowserTab, pointer: Pointer, within: Str, path: [Spot]) {
  (x, y) = path[0]
  if pointer == :mouse {
    tab.point_at(within, x, y)
    tab.pointer_down()
  } else {
    tab.finger_down(within, x, y)
  }

  for spot in path[1..] { move_to(tab, pointer, within, spot) }
}

pub fn move_to(tab: BrowserTab, pointer: Pointer, within: Str, spot: Spot) {
  (x, y) = spot
  if pointer == :mouse { tab.point_at(within, x, y) } else { tab.finger_move(within, x, y) }
}

fn let_go(tab: BrowserTab, pointer: Pointer) {
  if pointer == :mouse { tab.pointer_up() } else { tab.finger_up() }
}

pub fn drag_through(tab: BrowserTab, pointer: Pointer, within: Str, path: [Spot]) {
  hold(tab, pointer, within, path)
  let_go(tab, pointer)
}

// Clicks or taps a spot.
pub fn press_at(tab: BrowserTab, pointer: Pointer, within: Str, spot: Spot) {
  drag_through(tab, pointer, within, [spot])
}

// Drags something by its middle, this many pixels across and down, and lets go.
pub fn drag_by(tab: BrowserTab, pointer: Pointer, target: Str, across: F64, down: F64 = 0.0) {
  // The thing itself moves, so the spots are measured from the page.
  (page, box) = (tab.bounding_box(css(".app")), tab.bounding_box(target))
  (x, y) = (box.x + box.width / 2.0 - page.x, box.y + box.height / 2.0 - page.y)

  // A finger slides to a spot by itself, but a mouse jumps there.
  parts: List<F64> = if pointer == :mouse { [0.0, 0.2, 0.6, 1.0] } else { [0.0, 1.0] }
  hold(tab, pointer, css(".app"), parts.map(part => (x + across * part, y + down * part)))
  wait(50ms)
  let_go(tab, pointer)
}

// How many pixels of a track this much time takes.
pub fn pixels(tab: BrowserTab, time: Int) -> F64 {
  tab.bounding_box(css("#axis")).width * F64(time) / F64(number_in(tab, ".timeline", "--span"))
}

// Where a moment is on any track, halfway down it.
pub fn spot_at(tab: BrowserTab, time: Int) -> Spot { (pixels(tab, time), 13.0) }

// Presses a track with the mouse at one moment, and moves to another without letting go.
pub fn hold_and_move(tab: BrowserTab, track: Str, from: Int, to: Int) {
  hold(tab, :mouse, css(track), [spot_at(tab, from), spot_at(tab, to)])
  wait(50ms)
}
