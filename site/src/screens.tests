import test_tabs { css, open_tab }
import ./driving { start }
import ./reading { verdict }

with test_tabs

test "the bag drop opens on its own missed tap" {
  tab = open_tab("/")
  tab.click("Play")
  start(tab, "Bag drop example")
  expect tab.texts(css("#own .finger")) == ["Missed! Tapped Cancel"]
  expect verdict(tab, "fast") == ["Bags blinks for 160 ms"]
}

test "a blank screen can be played, and Undo brings the old one back" {
  tab = open_tab("/")
  start(tab, "Blank screen")
  expect tab.texts(css("#own .screen")) == ["Add a block to begin."]
  tab.click("Play")
  tab.click("Undo")
  expect tab.count(css("#own .slot")) == 6
}
