import test_tabs { css, open_tab, role }
import ../driving { open_at }
import ../reading { block_names, drawn, verdict }

with test_tabs

test "a new block goes above the button, with a name of its own, and is selected" {
  tab = open_tab("/")
  tab.click("Add block")
  tab.click(role(:menuitem, "Flight"))
  expect block_names(tab)[4..] == ["Upgrade", "Flight 2", "Continue"]
  expect tab.value("Name") == "Flight 2"
  tab.click("Remove Flight 2")
  expect block_names(tab).size == 6
  expect tab.is_visible("Choose a block or a request on the timeline to edit it.")
}

test "a button that's moved above the late blocks holds still" {
  tab = open_tab("/")
  tab.focus(css(".blocks li:last-child > button"))
  for key in ["space", "up", "up", "space"] { tab.press(key) }
  expect block_names(tab)[3..] == ["Continue", "Seat map", "Upgrade"]
  expect verdict(tab, "slow") == ["Steady"]
}

test "removing a request frees what waited for it, and Undo ties them again" {
  tab = open_tab("/")
  tab.click("Edit Booking")
  tab.click("Remove Booking")
  expect drawn(tab, "[data-request='2'] .bar") == "0 1300"
  expect drawn(tab, "[data-lane='6'] [data-phase='content']").starts_with("0 ")
  tab.click("Undo")
  expect drawn(tab, "[data-request='2'] .bar") == "380 1680"
}

test "a full screen offers no more parts, until one is removed" {
  set_time_limit(2m)
  tab = open_at(1440, 900)
  for _ in 0..9 { tab.click("Add request") }
  for _ in 0..18 {
    tab.click("Add block")
    tab.click(role(:menuitem, "Notice"))
  }

  expect tab.is_disabled("Add request") and tab.is_disabled("Add block")
  expect tab.count(css("#drawing")) == 0
  tab.click("Edit Offers")
  tab.click("Remove Offers")
  expect tab.is_enabled("Add request") and tab.is_disabled("Add block")
  expect tab.texts(css("#drawing")) == ["Drag along this line to draw a request"]
}
