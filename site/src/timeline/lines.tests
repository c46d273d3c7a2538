import test_tabs { css, open_tab, role }
import ../reading { block_names, drawn, verdict }

with test_tabs

test "a new block goes above the button, with a name of its own, and is selected" {
  tab = open_tab("/")
  tab.click("Add block")
  tab.click(role(:menuitem, "Flight"))
  expect block_names(tab)[4..] == ["Upgrade", "Flight 2", "Continue"]
  expect tab.value("Name") == "Flight 2"
  tab.click("Remove Flight 2")
  expect block_names(tab).size == 6
  expect tab.is_visible("Choose a block or a request on the timeline to edit it.")
}

test "a button that's moved above the late blocks holds still" {
  tab = open_tab("/")
  tab.focus(css(".blocks li:last-child > button"))
  for key in ["space", "up", "up", "space"] { tab.press(key) }
  expect block_names(tab)[3..] == ["Continue", "Seat map", "Upgrade"]
  expect verdict(tab, "slow") == ["Steady"]
}

test "removing a request frees what waited for it, and Undo ties them again" {
  tab = open_tab("/")
  tab.click("Edit Booking")
  tab.click("Remove Booking")
  expect drawn(tab, "[data-request='2'] .bar") == "0 1300"
  expect drawn(tab, "[data-lane='6'] [data-phase='content']").starts_with("0 ")
  tab.click("Undo")
  expect drawn(tab, "[data-request='2'] .bar") == "380 1680"
}
