// Works Export and Open through the page.
import json
import test_tabs { css, open_tab, wait }
import ./driving { choose_file, enter, listed_screens, rename_heading, start }
import ./reading { block_names, tap_times }
import ./rules/examples

with test_tabs

test "an exported screen opens again" {
  tab = open_tab("/")
  enter(tab, "Name", "Cabin")
  tab.click("Export")
  start(tab, "Blank screen")
  choose_file(tab, tab.downloads()[0].body)
  expect block_names(tab)[3] == "Cabin"
}

test "a file that isn't a screen is refused, and changes nothing" {
  tab = open_tab("/")
  choose_file(tab, `{"blocks": 3}`)
  expect tab.has_text(css(".toast"), "That file isn't a screen") and tab.is_disabled("Undo")
}

test "a file with a misspelled field is refused, and the field is named" {
  tab = open_tab("/")
  choose_file(tab, json.encode(examples.check_in).replace(`"needs":[2]`, `"need":[2]`))
  expect tab.is_disabled("Undo") and tab.has_text(css(".toast"), `"blocks[3].need"`)
}

test "a field that's added to any object in a file is named, and the refusal changes nothing" {
  set_time_limit(4m)
  tab = open_tab("/")
  rename_heading(tab, "First")
  start(tab, "Bag drop example")
  rename_heading(tab, "Second")
  saved = (tab.stored(:local, "design"), tab.stored(:local, "earlier"))

  // That's the top, the limits, and every request, block and placeholder.
  file = json.encode(examples.check_in)
  expect file.bytes.count(byte => byte == '{') == 14
  for at, byte in file.bytes {
    if byte != '{' { continue }
    wait(10s)
    expect tab.count(css(".toast")) == 0
    choose_file(tab, file[..at + 1] + `"colour":"red",` + file[at + 1..])
    expect tab.has_text(css(".toast"), `colour"`)
    expect (tab.stored(:local, "design"), tab.stored(:local, "earlier")) == saved
  }

  expect block_names(tab)[0] == "Second" and listed_screens(tab) == ["First"]
  tab.click("Undo")
  expect block_names(tab)[0] == "Drop your bag"
}

test "a range outlasts a reload, Export and Open, and a file that leaves your tap out is refused" {
  set_time_limit(2m)
  tab = open_tab("/")
  tab.click("Edit Continue")
  enter(tab, "Your tap", "5000")
  tab.click("Passengers vary")
  expect tap_times(tab) == "500 5000 5000"
  enter(tab, "Your tap", "100")
  expect tap_times(tab) == "500 500 5000"
  enter(tab, "Earliest tap", "6000")
  expect tap_times(tab) == "6000 6000 6000"

  tab.reload()
  tab.click("Edit Continue")
  expect tap_times(tab) == "6000 6000 6000"
  tab.click("Export")
  file = tab.downloads()[0].body
  start(tab, "Check-in example")
  choose_file(tab, file.replace(`"latest":6000`, `"latest":5999`))
  expect tab.has_text(css(".toast"), `"blocks[5].tap_range"`)
  expect not tab.is_checked("Passengers vary")
  choose_file(tab, file)
  expect tap_times(tab) == "6000 6000 6000"
}
