import test_tabs { BrowserTab, css, open_tab }
import ./reading { enter, phases, verdict }

with test_tabs

fn start(tab: BrowserTab, choice: Str) {
  tab.click("New")
  tab.click(choice)
}

fn choose_file(tab: BrowserTab, contents: [u8]) {
  tab.add_file("screen.json", "application/json", contents)
  tab.type(css("input[type=file]"), "screen.json")
}

test "the bag drop opens on its own missed tap" {
  tab = open_tab("/")
  tab.click("Play")
  start(tab, "Bag drop example")
  expect tab.texts(css("#own .finger")) == ["Missed! Tapped Cancel"]
  expect verdict(tab, "fast") == ["Bags blinks for 160 ms"]
}

test "a blank screen can be played, and Undo brings the old one back" {
  tab = open_tab("/")
  start(tab, "Blank screen")
  expect tab.texts(css("#own .screen")) == ["Add a block to begin."]
  tab.click("Play")
  tab.click("Undo")
  expect tab.count(css("#own .slot")) == 6
}

test "an exported screen opens again" {
  tab = open_tab("/")
  enter(tab, "Name", "Cabin")
  tab.click("Export")
  start(tab, "Blank screen")
  choose_file(tab, tab.downloads()[0].body)
  expect tab.texts(css(".blocks .name"))[3] == "Cabin"
}

test "a file that isn't a screen is refused, and changes nothing" {
  tab = open_tab("/")
  choose_file(tab, `{"blocks": 3}`)
  expect tab.has_text(css(".toast"), "That file isn't a screen") and tab.is_disabled("Undo")
}
