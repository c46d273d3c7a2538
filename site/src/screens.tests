import test_tabs { BrowserTab, css, open_tab }
import ./reading { enter, phases, verdict }

with test_tabs

fn start(tab: BrowserTab, choice: Str) {
  tab.click("New")
  tab.click(choice)
}

fn choose_file(tab: BrowserTab, contents: [u8]) {
  tab.add_file("screen.json", "application/json", contents)
  tab.type(css("input[type=file]"), "screen.json")
}

// The names of the earlier screens that the New menu lists.
fn listed(tab: BrowserTab) -> List<Text> {
  tab.click("New")
  names = tab.texts(css(".earlier span"))
  tab.press("escape")
  names
}

fn go_back_to(tab: BrowserTab, name: Str) {
  tab.click("New")
  tab.click(css(".earlier span", text: name))
}

fn block_names(tab: BrowserTab) -> List<Text> { tab.texts(css(".blocks .name")) }

fn rename_heading(tab: BrowserTab, name: Str) {
  tab.click("Edit {block_names(tab)[0]}")
  enter(tab, "Name", name)
}

test "the bag drop opens on its own missed tap" {
  tab = open_tab("/")
  tab.click("Play")
  start(tab, "Bag drop example")
  expect tab.texts(css("#own .finger")) == ["Missed! Tapped Cancel"]
  expect verdict(tab, "fast") == ["Bags blinks for 160 ms"]
}

test "a blank screen can be played, and Undo brings the old one back" {
  tab = open_tab("/")
  start(tab, "Blank screen")
  expect tab.texts(css("#own .screen")) == ["Add a block to begin."]
  tab.click("Play")
  tab.click("Undo")
  expect tab.count(css("#own .slot")) == 6
}

test "an exported screen opens again" {
  tab = open_tab("/")
  enter(tab, "Name", "Cabin")
  tab.click("Export")
  start(tab, "Blank screen")
  choose_file(tab, tab.downloads()[0].body)
  expect tab.texts(css(".blocks .name"))[3] == "Cabin"
}

test "a file that isn't a screen is refused, and changes nothing" {
  tab = open_tab("/")
  choose_file(tab, `{"blocks": 3}`)
  expect tab.has_text(css(".toast"), "That file isn't a screen") and tab.is_disabled("Undo")
}

test "a replaced screen outlasts a reload, and the one that it replaces is kept in turn" {
  tab = open_tab("/")
  enter(tab, "Name", "Cabin")
  for choice in ["Bag drop example", "Blank screen", "Check-in example"] { start(tab, choice) }
  tab.reload()
  expect listed(tab) == ["Choose your seat"]

  rename_heading(tab, "Second")
  go_back_to(tab, "Choose your seat")
  expect block_names(tab)[3] == "Cabin" and listed(tab) == ["Second"]
}
