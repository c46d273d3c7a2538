// In the examples, a part's id is one more than its position. Here the check-in has other ids, as
// it may after parts have been removed and reordered, and has to read and work just the same.
import test_tabs { css, role }
import ./driving { open_with, vary }
import ./reading { drawn, response_times, style, verdict }
import ./rules/batch
import ./rules/design { Block, Design, Id, Request }
import ./rules/examples { check_in }

with test_tabs

// Booking, Seats and Offers.
const request_ids: List<Id> = [2, 0, 1]

// The heading, Flight, Passenger, Seat map, Upgrade and Continue.
const block_ids: List<Id> = [4, 5, 0, 1, 2, 3]

const renumbered = Design(
  requests: check_in.requests.map(it => Request {
    ..it,
    id: request_ids[it.id - 1],
    after: it.after.map(id => request_ids[id - 1]),
  }),
  blocks: check_in.blocks.map(it => Block {
    ..it,
    id: block_ids[it.id - 1],
    needs: it.needs.map(id => request_ids[id - 1]),
  }),
)

test "the kiosk marks, names and selects the right blocks" {
  tab = open_with(renumbered)
  expect verdict(tab, "own")
    == ["Passenger blinks for 130 ms", "Continue moves 98 px, 200 ms before the tap"]
  expect tab.texts(css("#own .finger")) == ["Missed! Tapped Upgrade"]
  expect tab.texts(css("#slow .errors")) == ["Seat map ends in an error"]
  tab.click("Passenger blinks for 130 ms")
  expect tab.attribute(css("#own .flickers"), "data-block") == "0"
  tab.click(css("#own [data-block='5']"))
  expect tab.value("Name") == "Flight"
  expect tab.attribute(css("#own .selected"), "data-block") == "5"
}

test "each track, wire and dot is at its own request's times" {
  tab = open_with(renumbered)
  tab.click("Edit Seat map")
  for row, (id, bar) in [(2, "0 380"), (0, "380 1680"), (1, "0 900")] {
    arrives = bar.cut(' ').1 else ""
    expect drawn(tab, "[data-request='{id}'] .bar") == bar
    expect drawn(tab, "[data-lane='1'] .dot[data-hue='{id}']") == arrives
    expect drawn(tab, ".wire[data-hue='{id}']") == arrives
    expect style(tab, ".wire[data-hue='{id}']").contains("--first: {row};")
  }

  expect drawn(tab, "[data-lane='0'] .flag") == "250 380"
  expect drawn(tab, "[data-lane='3'] .flag") == "1680 1880"
}

test "a dot, a handle and the inspector edit the right parts" {
  tab = open_with(renumbered)
  tab.click("Edit Offers")
  expect tab.texts(css(".inspector option")) == ["Screen opens", "Booking", "Seats"]
  tab.click("Passenger waits for Offers")
  tab.press_in("Offers response", "shift+right")
  expect drawn(tab, "[data-lane='0'] [data-phase='content']") == "1000 5000"
  tab.type("Sent after", "Seats")
  expect drawn(tab, "[data-request='1'] .bar") == "1680 2680"

  tab.click("Edit Flight")
  tab.type("Waits for", "sea")
  tab.click(role(:option, "Seats"))
  expect drawn(tab, "[data-lane='5'] [data-phase='content']").starts_with("1680 ")
}

test "the batch names the right parts, and replays and fixes them" {
  pushed = batch.try_all(renumbered, 1).filter(trial => 1000 < trial.delays[1] <= 1500)
  delays = pushed[0].delays.map(delay => delay.with_commas())

  tab = open_with(renumbered)
  tab.click("Seat map moves Continue {pushed.size} runs")
  expect tab.texts(css(".delays span"))[..3]
    == ["Booking: {delays[0]}", "Seats: {delays[1]}", "Offers: {delays[2]}"]
  tab.click("Replay run {pushed[0].number}")
  expect response_times(tab).map(it => Text(it.cut(' ').0)) == delays

  expect tab.attribute("Keep error: Upgrade flashes an error when Offers is late", "data-tip")
    == "A late response to Offers will be ignored."
  tab.click("Keep space: Seat map moves Continue")
  tab.click("Edit Seat map")
  expect tab.is_checked("Keep its space while it waits")
}

test "a range's misses are marked on the right track, and are named for the right blocks" {
  tab = open_with(renumbered)
  vary(tab, "Continue")
  expect tab.count(css("[data-lane='3'] .miss")) == 2
  expect tab.texts(css(".misses li")).map(it => Text(it.cut(' ').1 else ""))
    == ["hit Upgrade", "hit Seat map"]
}
