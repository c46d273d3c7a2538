import test_tabs { open_tab }
import ./pointing { hold_and_move }
import ./reading { clock, response_times }

with test_tabs

test "the keys step, play, undo and open the help" {
  tab = open_tab("/")
  for key in [",", ",", "."] { tab.press(key) }
  expect clock(tab) == 1870
  tab.press("p")
  expect tab.is_visible("Pause")
  tab.click("Remove Seat map")
  tab.press("ctrl+z")
  expect tab.value("Name") == "Seat map"
  tab.press("?")
  tab.click("Got it")
}

test "a letter that's typed in a field isn't a shortcut" {
  tab = open_tab("/")
  tab.press_in("Name", "p")
  expect tab.is_visible("Play")
}

test "undoing a request while its response is held leaves the others alone" {
  tab = open_tab("/")
  tab.click("Add request")
  hold_and_move(tab, "[data-request='4']", 800, 1200)
  expect response_times(tab)[3] == "1,200 ms"
  tab.press("ctrl+z")
  tab.pointer_up()
  expect response_times(tab) == ["380 ms", "1,300 ms", "900 ms"]
}
