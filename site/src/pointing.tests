// Ways for the page tests to press and drag, with a mouse or a finger.
import test_tabs { BrowserTab, css, wait }
import ./reading { number_in }

pub type Pointer = mouse | finger

// How many pixels of a track this much time takes.
pub fn pixels(tab: BrowserTab, time: Int) -> F64 {
  tab.bounding_box(css("#axis")).width * F64(time) / F64(number_in(tab, ".timeline", "--span"))
}

// Puts the pointer on a track at a moment.
pub fn point_at_time(tab: BrowserTab, track: Str, time: Int) {
  width = tab.bounding_box(css(track)).width
  span = number_in(tab, ".timeline", "--span")
  tab.point_at(css(track), width * F64(time) / F64(span), 13.0)
}

pub fn hold_and_move(tab: BrowserTab, track: Str, from: Int, to: Int) {
  point_at_time(tab, track, from)
  tab.pointer_down()
  point_at_time(tab, track, to)
  wait(50ms)
}

// Clicks or taps a point of an element, whatever is on top there.
pub fn press_at(tab: BrowserTab, pointer: Pointer, target: Str, x: F64, y: F64) {
  if pointer == :mouse {
    tab.point_at(target, x, y)
    tab.pointer_down()
    tab.pointer_up()
  } else {
    tab.finger_down(target, x, y)
    tab.finger_up()
  }
}

// Drags something by its middle, this many pixels across and down, and lets go.
pub fn drag_by(tab: BrowserTab, pointer: Pointer, target: Str, across: F64, down: F64 = 0.0) {
  box = tab.bounding_box(target)
  (x, y) = (box.x + box.width / 2.0, box.y + box.height / 2.0)

  // The thing itself moves, so the points are measured from the page.
  page = tab.bounding_box(css(".app"))
  if pointer == :mouse {
    tab.point_at(css(".app"), x - page.x, y - page.y)
    tab.pointer_down()
    for part in [0.2, 0.6, 1.0] {
      tab.point_at(css(".app"), x + across * part - page.x, y + down * part - page.y)
    }

    wait(50ms)
    tab.pointer_up()
  } else {
    tab.finger_down(css(".app"), x - page.x, y - page.y)
    tab.finger_move(css(".app"), x + across - page.x, y + down - page.y)
    wait(50ms)
    tab.finger_up()
  }
}
