import test_tabs { css, open_tab }
import ../driving { set_error_limit }
import ../reading { verdict }

with test_tabs

test "the limits decide what's reported, and how long a fix holds a spinner" {
  tab = open_tab("/")
  tab.click("What counts")
  tab.type("Time from aim to tap", "200")
  expect verdict(tab, "own") == ["Passenger blinks for 130 ms"]
  tab.type("A blink is shorter than", "130")
  expect verdict(tab, "own") == ["Steady"]
  expect tab.texts(css(".fix")).has("Hold 130 ms")
}

test "an entry is kept when a click elsewhere closes the panel" {
  tab = open_tab("/")
  tab.click("What counts")
  tab.type("Time from aim to tap", "200")
  tab.click(css("h1"))
  expect verdict(tab, "own") == ["Passenger blinks for 130 ms"]
}

test "the limit on errors is exported and undone, and a batch that's over it says so" {
  tab = open_tab("/")
  set_error_limit(tab, 12)
  expect tab.texts(css(".errors small")) == ["12.5%, over the 12% limit"]
  tab.click("Export")
  expect tab.downloads()[0].text().contains(`"error_percent":12`)
  tab.click("Undo")
  expect tab.texts(css(".errors small")) == ["12.5%, within the 25% limit"]
}
