import test_tabs { BrowserTab, css, open_tab }
import ../driving { enter, join, open_at, open_with, vary }
import ../reading { clock, drawn, phases, response_times, verdict }
import ../rules/design { Design, Request }

with test_tabs

test "a request's track counts from when it's sent" {
  tab = open_tab("/")
  expect drawn(tab, "[data-request='2'] .bar") == "380 1680"
  expect drawn(tab, "[data-request='2'] .range") == "530 3580"
  expect drawn(tab, "[data-request='2'] .response") == "1680"
  expect drawn(tab, "[data-request='2'] .deadline") == "2880"
  expect response_times(tab) == ["380 ms", "1,300 ms", "900 ms"]
}

test "a block's track has its spells, what it waits for and what goes wrong" {
  tab = open_tab("/")
  expect drawn(tab, "[data-lane='2'] [data-phase='placeholder']") == "100 500"
  expect drawn(tab, "[data-lane='2'] [data-phase='content']") == "500 5000"
  expect drawn(tab, "[data-lane='3'] .flag") == "250 380"
  expect drawn(tab, "[data-lane='4'] .dot[aria-pressed='true']") == "1680"
  expect drawn(tab, "[data-lane='6'] .flag.shift") == "1680 1880"
  expect drawn(tab, "[data-lane='6'] .tap") == "1880"
}

test "the ruler moves the playhead" {
  tab = open_tab("/")
  expect tab.texts(css(".tick"))[..3] == ["0.0 s", "0.5 s", "1.0 s"]
  tab.type("Playhead", "490")
  expect phases(tab, "own") == "content placeholder content placeholder blank content"
  tab.type("Playhead", "500")
  expect phases(tab, "own") == "content content content placeholder blank content"
}

test "a response that ties with its timeout isn't drawn as late" {
  tab = open_tab("/")
  tab.click("Edit Seats")
  (timeout, reading, overdue) =
    each(("1300", "1,300 ms", 0), ("1299", "1,300 ms, late and ignored", 1))
  enter(tab, "Times out after", timeout)
  expect response_times(tab)[1] == reading and tab.count(css(".overdue")) == overdue
}

test "an allowed late response mends the errors of its blocks, and of those further down its chain" {
  tab = open_at(1440, 900)
  tab.click("Edit Booking")
  enter(tab, "Times out after", "100")
  tab.click("Let a late response replace the error")
  expect response_times(tab) == ["380 ms, late but allowed", "1,300 ms", "900 ms"]
  expect drawn(tab, "[data-lane='4'] [data-phase='error']") == "100 1680"
  expect tab.count(css("[data-lane='4'] [data-phase='placeholder']")) == 0
  expect verdict(tab, "own").filter(line => line.contains("error"))
    == ["Flight", "Passenger", "Continue"].map(name => "{name} flashes an error for 280 ms")
  expect tab.count(css("#own .errors")) == 0
}

test "nudging a pause takes the playhead to when the request is sent" {
  tab = open_tab("/")
  for _ in 0..2 { tab.press_in("Pause before Seats", "shift+right") }
  expect clock(tab) == 580 and drawn(tab, "[data-request='2'] .bar") == "580 1880"
}

test "a long timeline has its ticks at round times" {
  first = Request {
    id: 1,
    name: "Visa",
    pause: 60_000,
    delay: 0,
    fast: 0,
    slow: 60_000,
    timeout: 60_000,
  }

  tab = open_with(Design(requests: [first, Request { ..first, id: 2, after: 1 }]))
  expect tab.texts(css(".tick")) == ["0.0 s", "50.0 s", "100.0 s", "150.0 s", "200.0 s", "250.0 s"]
}

test "a button's track has its range, and marks the taps that miss in your run" {
  tab = open_tab("/")
  expect tab.count(css(".tap.missed")) == 1 and tab.count(css(".tap-range, .range-end")) == 0
  vary(tab, "Continue")
  expect drawn(tab, "[data-lane='6'] .tap-range") == "880 4380"
  expect drawn(tab, ".earliest") == "880" and drawn(tab, ".latest") == "4380"
  expect tab.count(css(".track .miss")) == 2
  expect drawn(tab, "[aria-label='Continue is missed by taps from 500 to 1,019 ms']") == "880 1399"
  expect drawn(tab, "[aria-label='Continue is missed by taps from 1,300 to 1,799 ms']")
    == "1680 2179"

  for (time, missed) in [("1799", 1), ("1800", 0)] {
    enter(tab, "Your tap", time)
    expect tab.count(css(".tap.missed")) == missed
  }
}

test "your tap's handle is colored just when the kiosk says that it misses" {
  tab = open_at(1440, 900)
  vary(tab, "Continue")
  for (time, misses) in [("1019", true), ("1020", false), ("1299", false), ("1300", true)] {
    enter(tab, "Your tap", time)
    tab.type("Playhead", "1700")
    expect tab.texts(css("#own .finger"))
      == if misses { ["Missed! Tapped Upgrade"] } else { ["Tapped Continue"] }
    expect tab.count(css(".tap.missed")) == if misses { 1 } else { 0 }
  }
}

// What each mark of this kind says, from the top down. The check-in's blocks have the ids 1 to 6.
fn labels(tab: BrowserTab, mark: Str) -> List<Text> {
  [1, 2, 3, 4, 5, 6]
    .map(id => "[data-lane='{id}'] {mark}")
    .filter(selector => tab.count(css(selector)) > 0)
    .filter_map(selector => tab.attribute(css(selector), "aria-label"))
}

test "each group has a bracket, and a block's track marks how long its group holds it back" {
  tab = open_tab("/")
  join(tab, "Choose your seat")
  expect tab.count(css(".track .bracket, .track .held")) == 0
  for block in ["Passenger", "Upgrade", "Continue"] { join(tab, block) }
  expect labels(tab, ".bracket.first") == [
    "Flight is in the group from Flight to Passenger",
    "Seat map is in the group from Seat map to Continue",
  ]

  expect labels(tab, ".bracket.last") == [
    "Passenger is in the group from Flight to Passenger",
    "Continue is in the group from Seat map to Continue",
  ]

  // Flight is kept back only by its own skeleton's minimum time.
  expect tab.count(css(".track .bracket")) == 5
    and labels(tab, ".held") == [
      "Passenger waits for its group from 380 to 500 ms",
      "Upgrade waits for its group from 900 to 1,680 ms",
      "Continue waits for its group from 380 to 1,680 ms",
    ]

  expect drawn(tab, "[data-lane='5'] .held") == "900 1680"
}

test "the bracket says which block drops out, and the others wait until its timeout" {
  tab = open_tab("/")
  for block in ["Upgrade", "Continue"] { join(tab, block) }
  tab.click("Edit Offers")
  enter(tab, "In your run", "3000")
  expect labels(tab, ".dropped")
    == ["Upgrade times out, and drops out of the group from Seat map to Continue"]
  expect labels(tab, ".held") == [
    "Seat map waits for its group from 1,680 to 2,500 ms",
    "Continue waits for its group from 380 to 2,500 ms",
  ]
}

test "the key explains a group's marks, and a range and its misses" {
  expect open_tab("/").texts(css(".legend li"))[4..]
    == ["Group", "Waits for group", "Tap range", "Misses"]
}
