import test_tabs { css, open_tab, role }
import ../driving { enter, vary }
import ../reading { drawn, style, tap_times, verdict }

with test_tabs

test "a placeholder's minimum time or a longer delay cures its blink" {
  tab = open_tab("/")
  tab.click("Edit Passenger")
  enter(tab, "Stays at least", "450")
  expect drawn(tab, "[data-lane='3'] [data-phase='placeholder']") == "250 700"
  expect verdict(tab, "own").size == 1
  tab.click("Skeleton")
  expect tab.value("Stays at least") == "450"
  enter(tab, "Appears after", "380")
  expect tab.count(css("[data-lane='3'] [data-phase='placeholder']")) == 0
}

test "a block's height and its kept space decide how far the button moves" {
  tab = open_tab("/")
  tab.type("Height", "200")
  expect verdict(tab, "own")[1] == "Continue moves 128 px, 200 ms before the tap"
  expect style(tab, "#own .screen").contains("--tall: 608")
  tab.click("Keep its space while it waits")
  expect verdict(tab, "own") == ["Passenger blinks for 130 ms"]
}

test "a block that waits for two responses appears at the later" {
  tab = open_tab("/")
  tab.click(css("#own [data-block='3']"))
  tab.type("Waits for", "off")
  tab.click(role(:option, "Offers"))
  expect drawn(tab, "[data-lane='3'] [data-phase='content']") == "900 5000"
}

test "a late response replaces the error only once that's allowed" {
  tab = open_tab("/")
  tab.click("Edit Seats")
  enter(tab, "Times out after", "1000")
  expect drawn(tab, "[data-lane='4'] [data-phase='error']") == "1380 5000"
  tab.click("Let a late response replace the error")
  expect drawn(tab, "[data-lane='4'] [data-phase='error']") == "1380 1680"
}

test "a request can follow one above it" {
  tab = open_tab("/")
  tab.click("Edit Offers")
  tab.type("Sent after", "Seats")
  enter(tab, "And a pause of", "20")
  enter(tab, "In your run", "100")
  expect drawn(tab, "[data-request='3'] .bar") == "1700 1800"
  tab.type("Sent after", "Screen opens")
  expect drawn(tab, "[data-request='3'] .bar") == "20 120"
}

test "the fastest and slowest times push each other along" {
  tab = open_tab("/")
  tab.click("Edit Booking")
  enter(tab, "Fastest", "2000")
  expect tab.value("Slowest") == "2000"
  enter(tab, "Slowest", "50")
  expect tab.value("Fastest") == "50"
}

test "a bad time or a blank name changes nothing" {
  tab = open_tab("/")
  enter(tab, "Appears after", each("-5", "soon", "60001", ""))
  enter(tab, "Name", "  ")
  expect tab.is_disabled("Undo") and tab.value("Name") == "Seat map"
}

test "an entry that's left for another block goes to the block it was typed for" {
  tab = open_tab("/")
  tab.type("Appears after", "700")
  tab.click("Edit Passenger")
  expect tab.value("Appears after") == "250"
  expect drawn(tab, "[data-lane='4'] [data-phase='placeholder']") == "700 1680"
}

test "your tap's field goes back to the end at which it has stopped" {
  tab = open_tab("/")
  vary(tab, "Continue")
  for _ in 0..2 {
    enter(tab, "Your tap", "9000")
    expect tap_times(tab) == "500 4000 4000"
  }

  enter(tab, "Latest tap", "0")
  expect tap_times(tab) == "0 0 0"
  tab.click("Undo")
  expect tap_times(tab) == "500 4000 4000"
}

test "turning off a button's tap removes its range, and Undo brings that back" {
  tab = open_tab("/")
  vary(tab, "Continue")
  enter(tab, "Latest tap", "2000")
  tab.click("The passenger taps it")
  expect not tab.is_visible("Passengers vary")
  tab.click("The passenger taps it")
  expect not tab.is_checked("Passengers vary") and not tab.is_visible("Latest tap")
  for _ in 0..2 { tab.click("Undo") }
  expect tap_times(tab) == "500 1500 2000"
}
