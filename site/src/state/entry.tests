import test_tabs { BrowserTab, css, wait }
import ../reading { drag_by, open_at, pixels }

with test_tabs

fn draw_request(tab: BrowserTab) {
  tab.finger_down(css("#drawing"), pixels(tab, 500), 13.0)
  tab.finger_move(css("#drawing"), pixels(tab, 1200), 13.0)
  tab.finger_up()
}

test "a time that's being typed is taken before a finger draws a request" {
  tab = open_at(1194, 834)
  tab.tap("Edit Seats")
  tab.type("Times out after", "900")
  draw_request(tab)
  expect tab.texts(css(".reading")) == ["380 ms", "1,300 ms, late and ignored", "900 ms", "700 ms"]
  tab.tap("Undo")
  expect tab.texts(css(".reading")) == ["380 ms", "1,300 ms, late and ignored", "900 ms"]
  tab.tap("Undo")
  expect tab.attribute("Seats timeout", "aria-valuenow") == "2500" and tab.is_disabled("Undo")
}

test "so is a name" {
  tab = open_at(1194, 834)
  tab.type("Name", "Cabin")
  draw_request(tab)
  expect tab.is_visible("Edit Cabin") and tab.count(css("[data-request]")) == 4
}

test "a finger's drag of a response comes after a time that's being typed for it" {
  tab = open_at(1194, 834)
  tab.tap("Edit Seats")
  tab.type("In your run", "900")
  drag_by(tab, :finger, "Seats response", 60.0)
  expect tab.value("In your run") == "1780"
  tab.tap("Edit Flight")
  for time in ["1,780 ms", "900 ms", "1,300 ms"] {
    expect tab.texts(css(".reading"))[1] == time
    tab.press("ctrl+z")
  }
}
