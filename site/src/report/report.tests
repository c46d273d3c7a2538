import test_tabs { BrowserTab, becomes_true, css, open_tab, role, wait }
import ../driving { enter, open_with, set_error_limit }
import ../reading { response_times, verdict }
import ../rules/design { Block, Checks, Design, Request }
import ../rules/examples { check_in }

with test_tabs

fn score(tab: BrowserTab) -> Text { tab.texts(css(".report h2"))[0] }

// The example's flaws, worked out by hand from the delays of Booking, Seats and Offers.
fn moves_button(delays: [design.Ms]) -> Bool {
  (booking, seats, offers) = (delays[0], delays[1], delays[2])
  1000 < seats <= 1500 or 1000 < min(offers, 2500) - booking <= 1500
}

fn flickers(delays: [design.Ms]) -> Bool {
  250 < delays[0] < 550 or 400 < delays[0] + delays[1] < 700 or 2500 < delays[2] < 2800
}

test "the score, the tiles and their key count the runs that go wrong" {
  made_up = batch.try_all(check_in, 1).map(trial => trial.delays)
  moving = made_up.count(delays => moves_button(delays))
  wrong = made_up.count(delays => moves_button(delays) or flickers(delays))

  tab = open_tab("/")
  expect score(tab) == "{wrong} of 200 runs go wrong"
  expect tab.count(css(".tiles [data-verdict='miss']")) == moving
  expect tab.texts(css(".key li")) == [
    "{200 - wrong} steady",
    "{wrong - moving} only flicker",
    "0 only move a button",
    "{moving} have a miss",
  ]
  tab.click("New batch")
  expect score(tab) != "{wrong} of 200 runs go wrong"
}

test "a problem narrows the list, and a listed run replays with its own delays" {
  pushed = batch.try_all(check_in, 1).filter(trial => 1000 < trial.delays[1] <= 1500)
  first = pushed[0]

  tab = open_tab("/")
  tab.click("Seat map moves Continue {pushed.size} runs")
  expect tab.texts(css(".delays span"))[1] == "Seats: {first.delays[1].with_commas()}"
  tab.click("Replay run {first.number}")
  expect response_times(tab)[1] == "{first.delays[1].with_commas()} ms"
  expect verdict(tab, "own").has("Continue moves 98 px, {1500 - first.delays[1]} ms before the tap")
  expect tab.attribute(css(".tiles .current"), "data-tip") == "Replay run {first.number}"
}

test "taking each fix in turn makes every run steady" {
  tab = open_tab("/")
  tab.click(css(".causes li:first-child .cause"))
  for _ in 0..5 {
    expect tab.count(css(".delays")) > 0
    tab.click(css(".causes li:first-child .fix"))
  }

  expect score(tab) == "All 200 runs are steady"
  expect tab.is_checked("Keep its space while it waits") and tab.value("Stays at least") == "300"
}

test "the example in README.md clears the check-in as it says" {
  set_time_limit(2m)
  tab = open_tab("/")
  tab.set_frame_rate(10)
  tab.click("Play")
  expect becomes_true(5s, () => tab.texts(css("#own .finger")) == ["Missed! Tapped Upgrade"])
  expect score(tab) == "100 of 200 runs go wrong" and tab.count(css(".fix")) == 5
  for (fix, then) in [
    ("Hold 300 ms: Passenger blinks", "78 of 200 runs go wrong"),
    ("Keep space: Seat map moves Continue", "52 of 200 runs go wrong"),
    ("Hold 300 ms: Seat map blinks", "33 of 200 runs go wrong"),
    ("Keep space: Upgrade moves Continue", "14 of 200 runs go wrong"),
    ("Keep error: Upgrade flashes an error when Offers is late", "All 200 runs are steady"),
  ] {
    wait(1s)
    tab.click(fix)
    expect score(tab) == then
  }

  expect tab.is_visible("Cleared for takeoff")
  tab.click("Play")
  expect becomes_true(5s, () => tab.texts(css("#own .finger")) == ["Tapped Continue"])
}

test "a steady batch doesn't clear a screen whose own run misses a tap" {
  tab = open_tab("/")
  tab.click("New")
  tab.click("Blank screen")
  for kind in ["Seat map", "Button"] {
    tab.click("Add block")
    tab.click(role(:menuitem, kind))
  }

  tab.click("Passengers vary")
  enter(tab, "Your tap", "2500")
  tab.click("Add request")
  tab.click("Seat map waits for Request")
  expect tab.is_visible("Cleared for takeoff")

  // That's slower than the request's slowest, so no run of the batch comes near it.
  enter(tab, "In your run", "2200")
  expect tab.texts(css("#own .finger")) == ["Missed! Tapped Seat map"]
  expect score(tab) == "All 200 runs are steady" and not tab.is_visible("Cleared for takeoff")
  expect tab.has_text(css(".clearance"), "One of the kiosks")
  expect not tab.has_text(css(".clearance"), "More runs end in an error")
}

test "a screen is cleared just when the batch and all three kiosks are steady" {
  set_time_limit(2m)
  goes_wrong = [each(false, true), each(false, true), each(false, true), each(false, true)]

  // These are the fast, own and slow delays, and the one that all the batch's are rounded to. Each
  // has a button that only it can move just before the tap.
  delays: [design.Ms; 4] = [106, 108, 112, 110]
  request = Request { id: 1, name: "Seats", fast: 106, delay: 108, slow: 112, timeout: 200 }
  var blocks: List<Block> = [Block { id: 9, name: "Map", kind: :seat_map, height: 90, needs: [1] }]
  for id, delay in delays {
    if not goes_wrong[id] { continue }
    blocks.push(Block { id, name: "Button", kind: :button, height: 56, tap_after: delay })
  }

  var screen = Design(requests: [request], blocks: blocks)
  screen.checks = Checks { aim: 1 }
  tab = open_with(screen)
  for i, kiosk in ["fast", "own", "slow"] {
    expect (verdict(tab, kiosk) != ["Steady"]) == goes_wrong[i]
  }

  expect (score(tab) != "All 200 runs are steady") == goes_wrong[3]
  expect tab.is_visible("Cleared for takeoff") == not goes_wrong.has(true)
  expect tab.is_visible("Not cleared yet") == (goes_wrong.has(true) and not goes_wrong[3])
}

test "a fix takes its problem off the list, though another request flashes the same block" {
  offers = check_in.requests[2]
  tab = open_with(Design(requests: [offers, Request { ..offers, id: 4, name: "Prices" }], blocks: [
    Block { ..check_in.blocks[4], needs: [3, 4] },
  ]))

  taken = tab.name_of(css(".causes li:first-child .fix"))
  tab.click(css(".causes li:first-child .fix"))
  expect tab.count(css(".fix")) == 1 and tab.name_of(css(".fix")) != taken
}

test "the keyboard can replay a steady run, which the table doesn't list" {
  first = batch.try_all(check_in, 1)[0]
  expect first.findings.is_empty()

  tab = open_tab("/")
  tab.focus("What counts")
  for key in ["tab", "enter"] { tab.press(key) }
  expect response_times(tab)[0] == "{first.delays[0].with_commas()} ms"
}

fn tile(number: Int) -> Text { css(".tiles [data-tip='Replay run {number}']") }

test "the arrows reach every tile, and Enter replays the run that a click would" {
  set_time_limit(3m)
  tab = open_tab("/")
  tab.focus("What counts")
  tab.press("tab")
  for trial in batch.try_all(check_in, 1) {
    expect tab.is_focused(tile(trial.number))
    if trial.number % 40 == 0 {
      tab.press("enter")
      expect response_times(tab).map(it => Text(it.cut(' ').0))
        == trial.delays.map(delay => delay.with_commas())
    }

    tab.press("right")
  }
}

test "the tiles are one stop for Tab, and the keys go by rows and stop at the edges" {
  tab = open_tab("/")
  tab.click(tile(30))
  for (key, number) in [
    ("up", 5), ("up", 5), ("left", 4), ("end", 200), ("home", 1), ("down", 26),
  ] {
    tab.press(key)
    expect tab.is_focused(tile(number))
  }

  tab.press("tab")
  expect tab.is_focused(css(".causes li:first-child .cause"))
  tab.press("shift+tab")
  expect tab.is_focused(tile(26))
}

test "a double click takes just one fix" {
  tab = open_tab("/")
  tab.double_click(css(".causes li:first-child .fix"))
  tab.click("Undo")
  expect tab.is_disabled("Undo")
}

test "the list follows requests as they come and go" {
  tab = open_tab("/")
  tab.click("Add request")
  expect tab.texts(css(".delays span"))[3].starts_with("Request: ")
  tab.click("Remove Request")
  expect tab.texts(css(".delays span"))[3].starts_with("Booking: ")
}

test "the pages list every run that goes wrong, and no other" {
  wrong = batch.try_all(check_in, 1).filter(it => moves_button(it.delays) or flickers(it.delays))
  tab = open_tab("/")
  for i, part in wrong.chunks(25) {
    if i > 0 { tab.click(css(".pages button", text: "{i + 1}")) }
    expect tab.texts(css(".row-link")) == part.map(trial => "▸ {trial.number}")
  }
}

fn break_booking(tab: BrowserTab) {
  tab.click("Edit Booking")
  enter(tab, "Times out after", "50")
  tab.click("Edit Offers")
  tab.click("Let a late response replace the error")
}

test "a screen whose button never appears isn't cleared" {
  tab = open_tab("/")
  break_booking(tab)
  expect score(tab) == "All 200 runs are steady"
  expect tab.is_visible("Not cleared yet") and not tab.is_visible("Cleared for takeoff")
  expect tab.has_text(css(".clearance"), "More runs end in an error than the limit of 25% allows.")
  expect not tab.has_text(css(".clearance"), "One of the kiosks")
  for (limit, is_cleared) in [(99, false), (100, true)] {
    set_error_limit(tab, limit)
    expect tab.is_visible("Cleared for takeoff") == is_cleared
  }
}

test "a steady screen is cleared just when at most a quarter of its runs leave an error showing" {
  set_time_limit(3m)
  late_runs = each(0, 50, 51, 200)

  // The block waits for the late request, for one that follows it, for both or for neither.
  needs: List<design.Id> = each([1], [2], [2, 1], [])
  allows_late = each(false, true)

  var slow = Request { id: 1, name: "Seats", fast: 10, delay: 10, slow: 60_000, timeout: 0 }
  delays = batch.try_all(Design(requests: [slow]), 1).map(trial => trial.delays[0]).sorted()
  slow.timeout = if late_runs == 200 { 0 } else { delays[199 - late_runs] }
  slow.allows_late = allows_late
  expect delays.count(delay => delay > slow.timeout) == late_runs

  quick = Request { id: 2, name: "Prices", after: 1, fast: 0, delay: 0, slow: 0, timeout: 0 }
  var screen = Design(requests: [slow, quick], blocks: [
    Block { id: 1, name: "Title", kind: :heading, height: 44 },
    Block { id: 2, name: "Map", kind: :seat_map, height: 90, needs },
  ])

  screen.checks.blink = 0
  tab = open_with(screen)
  is_over = late_runs > 50 and not needs.is_empty() and not allows_late
  expect tab.is_visible("Cleared for takeoff") == not is_over
  expect tab.is_visible("Not cleared yet") == is_over
}

// How many runs end in an error, and then each block's count.
fn errors(tab: BrowserTab) -> List<Text> { tab.texts(css(".report .errors b, .report .errors li")) }

test "the batch counts and marks the runs that end in an error, apart from those that go wrong" {
  late_seats = batch.try_all(check_in, 1).filter(trial => trial.delays[1] > 2500)
  tab = open_tab("/")
  expect score(tab) == "100 of 200 runs go wrong"
  expect errors(tab) == ["25 runs end in an error", "Seat map: 25 runs"]
  expect tab.count(css(".tiles .error-mark")) == 25 and late_seats.size == 25
  for trial in late_seats {
    expect tab.name_of(css("#tile-{trial.number}.error-mark")).ends_with("ends in an error")
  }
}

test "a run counts once, however many of its blocks end in an error" {
  tab = open_tab("/")
  break_booking(tab)
  expect errors(tab) == [
    "200 runs end in an error", "Flight: 200 runs", "Passenger: 200 runs", "Seat map: 200 runs",
    "Upgrade: 23 runs", "Continue: 200 runs",
  ]
}

test "the mended check-in is cleared just when its errors are within the limit" {
  set_time_limit(2m)
  tab = open_tab("/")
  for _ in 0..5 { tab.click(css(".causes li:first-child .fix")) }
  expect score(tab) == "All 200 runs are steady"
  expect errors(tab) == ["43 runs end in an error", "Seat map: 25 runs", "Upgrade: 23 runs"]

  // The slow kiosk's errors don't withhold it.
  expect tab.texts(css("#slow .errors")) == ["Seat map, Upgrade end in an error"]
  expect tab.is_visible("Cleared for takeoff")
  for (limit, side) in [(22, "within"), (21, "over")] {
    set_error_limit(tab, limit)
    for _ in 0..2 {
      expect tab.texts(css(".errors small")) == ["21.5%, {side} the {limit}% limit"]
      expect tab.is_visible("Cleared for takeoff") == (side == "within")
      tab.reload()
    }
  }

  for (request, timeout) in [("Seats", "3200"), ("Offers", "3000")] {
    tab.click("Edit {request}")
    enter(tab, "Times out after", timeout)
  }

  set_error_limit(tab, 0)
  expect errors(tab) == ["No run ends in an error"] and tab.is_visible("Cleared for takeoff")
  expect tab.texts(css(".errors small")) == ["0%, within the 0% limit"]
}

test "a listed run sets a request's name apart from its delay" {
  tab = open_tab("/")
  for _ in 0..2 { tab.click("Add request") }
  enter(tab, "Slowest", "340")
  enter(tab, "Fastest", "340")
  expect tab.texts(css(".delays span"))[4] == "Request 2: 340"
}

test "no line of the runs or the verdicts lets a name that ends in a digit run into a number" {
  tab = open_with(
    Design(
      requests: check_in.requests.map(it => Request { ..it, name: "Part 7" }),
      blocks: check_in.blocks.map(it => Block { ..it, name: "Part 7" }),
    )
  )

  for place in [
    ".delays span", ".finding", ".errors li", ".verdict li", ".misses p", ".misses li",
  ] {
    lines = tab.texts(css(place))
    expect lines.any(line => line.contains("Part 7"))
    for line in lines {
      for digit in 0..=9 { expect not line.replace(" ", "").contains("Part7{digit}") }
    }
  }
}
