// Ways for the page tests to read the page back.
import test_tabs { BrowserTab, css }

// `kiosk` is "fast", "own" or "slow".
pub fn verdict(tab: BrowserTab, kiosk: Str) -> List<Text> { tab.texts(css("#{kiosk} .verdict li")) }

// What each block of a kiosk shows, from the top down.
pub fn phases(tab: BrowserTab, kiosk: Str) -> Text {
  slots = "#{kiosk} .slot"
  List
    .filled_by(
      tab.count(css(slots)),
      i => tab.attribute(css("{slots}:nth-child({i + 1})"), "data-phase") else "",
    )
    .join(" ")
}

pub fn style(tab: BrowserTab, selector: Str) -> Text {
  tab.attribute(css(selector), "style") else ""
}

pub fn clock(tab: BrowserTab) -> Int {
  tab.texts(css(".clock"))[0].replace(",", "").replace(" ms", "").to_int() else panic("not a time")
}

// Where something is drawn on its track, as in "380" for a moment or "0 380" for a stretch.
pub fn drawn(tab: BrowserTab, selector: Str) -> Text {
  style(tab, selector)
    .replace(";", "")
    .split(' ')
    .list()
    .filter(word => word.to_int() is not none)
    .join(" ")
}
