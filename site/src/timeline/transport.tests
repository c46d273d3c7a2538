import test_tabs { css, open_tab, wait }
import ../reading { clock, phases }

with test_tabs

test "Play runs all three kiosks from the start, and stops at the last response" {
  tab = open_tab("/")
  tab.click("Play")
  wait(320ms)
  expect phases(tab, "fast") == "content content content content content content"
  expect phases(tab, "own") == "content placeholder placeholder blank blank blank"
  wait(5s)
  expect clock(tab) == 4600 and tab.is_visible("Play")
  expect phases(tab, "slow") == "content content content error content content"

  tab.click("Play")
  expect clock(tab) < 50
}

test "a pause holds the moment, and Play goes on from it at the chosen speed" {
  tab = open_tab("/")
  tab.click("Play")
  wait(1s)
  tab.click("Pause")
  paused_at = clock(tab)
  wait(1s)
  expect clock(tab) == paused_at

  tab.click("¼×")
  tab.click("Play")
  wait(2s)
  expect 480 <= clock(tab) - paused_at <= 510
}

test "a finding goes to its moment, where the kiosk marks it" {
  tab = open_tab("/")
  tab.click("Passenger blinks for 130 ms")
  expect clock(tab) == 250
  expect tab.attribute(css(".flickers"), "data-block") == "3"
  expect tab.count(css(".finger")) == 0

  tab.click("Continue moves 98 px, 200 ms before the tap")
  expect tab.texts(css(".finger")) == ["Tapped Continue", "Missed! Tapped Upgrade"]
}
