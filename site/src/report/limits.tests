import test_tabs { css, open_tab }
import ../reading { verdict }

with test_tabs

test "the limits decide what's reported, and how long a fix holds a spinner" {
  tab = open_tab("/")
  tab.click("What counts")
  tab.type("Time from aim to tap", "200")
  expect verdict(tab, "own") == ["Passenger blinks for 130 ms"]
  tab.type("A blink is shorter than", "130")
  expect verdict(tab, "own") == ["Steady"]
  expect tab.texts(css(".fix")).has("Hold 130 ms")
}

test "an entry is kept when a click elsewhere closes the panel" {
  tab = open_tab("/")
  tab.click("What counts")
  tab.type("Time from aim to tap", "200")
  tab.click(css("h1"))
  expect verdict(tab, "own") == ["Passenger blinks for 130 ms"]
}
