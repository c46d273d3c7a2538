// Ways for the page tests to read the page back. None of them changes it.
import json
import test_tabs { BrowserTab, css }
import ./rules/design { Design }
import ./rules/examples

// `kiosk` is "fast", "own" or "slow".
pub fn verdict(tab: BrowserTab, kiosk: Str) -> List<Text> { tab.texts(css("#{kiosk} .verdict li")) }

// What each block of a kiosk shows, from the top down.
pub fn phases(tab: BrowserTab, kiosk: Str) -> Text {
  slots = "#{kiosk} .slot"
  List
    .filled_by(
      tab.count(css(slots)),
      i => tab.attribute(css("{slots}:nth-child({i + 1})"), "data-phase") else "",
    )
    .join(" ")
}

pub fn style(tab: BrowserTab, selector: Str) -> Text {
  tab.attribute(css(selector), "style") else ""
}

pub fn clock(tab: BrowserTab) -> Int {
  tab.texts(css(".clock"))[0].replace(",", "").replace(" ms", "").to_int() else panic("not a time")
}

// The number that an element's style gives to a custom property, such as "--at".
pub fn number_in(tab: BrowserTab, selector: Str, property: Str) -> Int {
  rest = style(tab, selector).cut_text("{property}: ").1 else panic("it has no such property")
  rest.cut(';').0.to_int() else panic("not a number")
}

// Where something is drawn on its track, as in "380" for a moment or "0 380" for a stretch.
pub fn drawn(tab: BrowserTab, selector: Str) -> Text {
  if not style(tab, selector).contains("--from") { return "{number_in(tab, selector, "--at")}" }
  "{number_in(tab, selector, "--from")} {number_in(tab, selector, "--until")}"
}

// The earliest tap, your tap and the latest, as the inspector has them.
pub fn tap_times(tab: BrowserTab) -> Text {
  "{tab.value("Earliest tap")} {tab.value("Your tap")} {tab.value("Latest tap")}"
}

// The screen that the browser has saved.
pub fn stored_screen(tab: BrowserTab) -> Design {
  text = tab.stored(:local, "design") else return copy examples.check_in
  json.try_decode<Design>(text) else panic("it can't be read")
}

pub fn block_names(tab: BrowserTab) -> List<Text> { tab.texts(css(".blocks .name")) }

// What's written beside each response, as in "380 ms" or "1,300 ms, late and ignored".
pub fn response_times(tab: BrowserTab) -> List<Text> { tab.texts(css(".reading")) }

// How many of the batch's tiles are of each kind, as their key has it.
pub fn tile_counts(tab: BrowserTab) -> Text { tab.texts(css(".key li")).join(", ") }
