// Ways for the page tests to work the page and read it back.
import json
import test_tabs { BrowserTab, css, open_blank_tab, wait }
import ./rules/design { Design }
import ./rules/examples

// Opens the page in a browser that has this screen saved.
pub fn open_with(screen: Design) -> BrowserTab {
  tab = open_blank_tab()
  tab.store(:local, "design", json.encode(screen))
  tab.visit("/")
  tab
}

// `kiosk` is "fast", "own" or "slow".
pub fn verdict(tab: BrowserTab, kiosk: Str) -> List<Text> { tab.texts(css("#{kiosk} .verdict li")) }

// What each block of a kiosk shows, from the top down.
pub fn phases(tab: BrowserTab, kiosk: Str) -> Text {
  slots = "#{kiosk} .slot"
  List
    .filled_by(
      tab.count(css(slots)),
      i => tab.attribute(css("{slots}:nth-child({i + 1})"), "data-phase") else "",
    )
    .join(" ")
}

pub fn style(tab: BrowserTab, selector: Str) -> Text {
  tab.attribute(css(selector), "style") else ""
}

pub fn clock(tab: BrowserTab) -> Int {
  tab.texts(css(".clock"))[0].replace(",", "").replace(" ms", "").to_int() else panic("not a time")
}

// The number that an element's style gives to a custom property, such as "--at".
pub fn number_in(tab: BrowserTab, selector: Str, property: Str) -> Int {
  rest = style(tab, selector).cut_text("{property}: ").1 else panic("it has no such property")
  rest.cut(';').0.to_int() else panic("not a number")
}

// Where something is drawn on its track, as in "380" for a moment or "0 380" for a stretch.
pub fn drawn(tab: BrowserTab, selector: Str) -> Text {
  if not style(tab, selector).contains("--from") { return "{number_in(tab, selector, "--at")}" }
  "{number_in(tab, selector, "--from")} {number_in(tab, selector, "--until")}"
}

// Puts the pointer on a track at a moment.
pub fn point_at_time(tab: BrowserTab, track: Str, time: Int) {
  width = tab.bounding_box(css(track)).width
  span = number_in(tab, ".timeline", "--span")
  tab.point_at(css(track), width * F64(time) / F64(span), 13.0)
}

pub fn enter(tab: BrowserTab, field: Str, text: Str) {
  tab.type(field, text)
  tab.press("enter")
}

// Flips a button's "Passengers vary".
pub fn vary(tab: BrowserTab, button: Str) {
  tab.click("Edit {button}")
  tab.click("Passengers vary")
}

// Flips a block's "Appears with the block above".
pub fn join(tab: BrowserTab, block: Str) {
  tab.click("Edit {block}")
  tab.click("Appears with the block above")
}

// The earliest tap, your tap and the latest, as the inspector has them.
pub fn tap_times(tab: BrowserTab) -> Text {
  "{tab.value("Earliest tap")} {tab.value("Your tap")} {tab.value("Latest tap")}"
}

pub fn set_error_limit(tab: BrowserTab, percent: Int) {
  tab.click("What counts")
  tab.type("Runs that may end in an error", "{percent}")
  tab.press("escape")
}

pub fn hold_and_move(tab: BrowserTab, track: Str, from: Int, to: Int) {
  point_at_time(tab, track, from)
  tab.pointer_down()
  point_at_time(tab, track, to)
  wait(50ms)
}

// A new tab on the check-in, in a window of this size.
pub fn open_at(width: Int, height: Int) -> BrowserTab {
  tab = open_blank_tab()
  tab.resize(width, height)
  tab.visit("/")
  tab
}

// The screen that the browser has saved.
pub fn stored_screen(tab: BrowserTab) -> Design {
  text = tab.stored(:local, "design") else return copy examples.check_in
  json.try_decode<Design>(text) else panic("it can't be read")
}

pub type Pointer = mouse | finger

// Clicks or taps a point of an element, whatever is on top there.
pub fn press_at(tab: BrowserTab, pointer: Pointer, target: Str, x: F64, y: F64) {
  if pointer == :mouse {
    tab.point_at(target, x, y)
    tab.pointer_down()
    tab.pointer_up()
  } else {
    tab.finger_down(target, x, y)
    tab.finger_up()
  }
}

// Drags something by its middle, this many pixels across and down, and lets go.
pub fn drag_by(tab: BrowserTab, pointer: Pointer, target: Str, across: F64, down: F64 = 0.0) {
  box = tab.bounding_box(target)
  (x, y) = (box.x + box.width / 2.0, box.y + box.height / 2.0)

  // The thing itself moves, so the points are measured from the page.
  page = tab.bounding_box(css(".app"))
  if pointer == :mouse {
    tab.point_at(css(".app"), x - page.x, y - page.y)
    tab.pointer_down()
    for part in [0.2, 0.6, 1.0] {
      tab.point_at(css(".app"), x + across * part - page.x, y + down * part - page.y)
    }

    wait(50ms)
    tab.pointer_up()
  } else {
    tab.finger_down(css(".app"), x - page.x, y - page.y)
    tab.finger_move(css(".app"), x + across - page.x, y + down - page.y)
    wait(50ms)
    tab.finger_up()
  }
}

// How many pixels of a track this much time takes.
pub fn pixels(tab: BrowserTab, time: Int) -> F64 {
  tab.bounding_box(css("#axis")).width * F64(time) / F64(number_in(tab, ".timeline", "--span"))
}
