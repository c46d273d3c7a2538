import test_tabs { BrowserTab, becomes_true, css, open_tab, wait }
import ../driving { enter, open_with, set_error_limit, vary }
import ../reading { response_times, tap_times, tile_counts }
import ../rules/batch
import ../rules/design { Block, Design, Height, Ms, Request, TapRange }
import ../rules/examples

with test_tabs

// Each button's share of misses, and then its split.
fn misses(tab: BrowserTab) -> List<Text> { tab.texts(css(".misses p, .misses li")) }

test "the check-in's misses are counted for its one tap, and then for its range" {
  tab = open_tab("/")
  expect tile_counts(tab) == "100 steady, 52 only flicker, 0 only move a button, 48 have a miss"
  expect misses(tab) == ["Continue: 24.0% of taps miss", "20.0% hit Upgrade", "4.0% hit Seat map"]
  vary(tab, "Continue")
  expect tile_counts(tab) == "1 steady, 0 only flicker, 0 only move a button, 199 have a miss"
  expect misses(tab) == ["Continue: 18.5% of taps miss", "13.2% hit Upgrade", "5.3% hit Seat map"]
}

test "the bag drop's misses are counted, and Cancel has no share since nobody taps it" {
  tab = open_with(examples.bag_drop)
  expect misses(tab) == ["Print tag: 11.0% of taps miss", "11.0% hit Cancel"]
  vary(tab, "Print tag")
  expect tile_counts(tab) == "93 steady, 5 only flicker, 0 only move a button, 102 have a miss"
  expect misses(tab) == ["Print tag: 5.4% of taps miss", "5.4% hit Cancel"]
}

test "a run in which the button never appears has no taps" {
  tab = open_tab("/")
  vary(tab, "Continue")
  tab.click("Edit Booking")
  enter(tab, "Times out after", "1000")
  expect misses(tab) == [
    "Continue: 19.1% of taps miss in the 175 runs where it appears",
    "13.2% hit Upgrade",
    "5.9% hit Seat map",
  ]

  enter(tab, "Times out after", "50")
  expect misses(tab) == ["Continue never appears in any run, so it has no taps"]
}

// In every run, a notice pushes the button down by 68 px at 1,000 ms.
fn pushed(earliest: Ms, latest: Ms, height: Height = 56) -> Design {
  Design(
    requests: [Request { id: 1, name: "News", delay: 1000, fast: 1000, slow: 1000, timeout: 3000 }],
    blocks: [
      Block { id: 7, name: "Notice", kind: :notice, height: 56, needs: [1] },
      Block {
        id: 0,
        name: "Go",
        kind: :button,
        height,
        tap_after: earliest,
        tap_range: TapRange { earliest, latest },
      },
    ],
  )
}

test "a range that stops just short of a move is cleared" {
  (earliest, latest): (Ms, Ms) = each((0, 999), (1500, 60_000))
  tab = open_with(pushed(earliest, latest))
  expect tab.is_visible("Cleared for takeoff") and misses(tab) == ["Go: 0.0% of taps miss"]
}

test "a range that reaches a move by one millisecond, at either end, has a miss in every run" {
  (earliest, latest, share): (Ms, Ms, Str) = each((0, 1000, "0.1%"), (1499, 60_000, "under 0.1%"))
  tab = open_with(pushed(earliest, latest))
  expect tile_counts(tab) == "0 steady, 0 only flicker, 0 only move a button, 200 have a miss"
  expect misses(tab) == ["Go: {share} of taps miss", "{share} hit Notice"]
}

test "a taller button's misses hit nothing, and a taller one yet moves but is never missed" {
  tab = open_with(pushed(0, 1999, height: 120))
  expect misses(tab) == ["Go: 25.0% of taps miss", "25.0% hit nothing"]
  expect tab.name_of(css("#tile-1[data-verdict='miss']")) == "Run 1: miss"

  tab.click("Edit Go")
  tab.type("Height", "200")
  expect misses(tab) == ["Go: 0.0% of taps miss"] and not tab.is_visible("Cleared for takeoff")
  expect tile_counts(tab) == "0 steady, 0 only flicker, 200 only move a button, 0 have a miss"
  expect tab.count(css(".tiles [data-verdict='shift']")) == 200
}

// The runs on the list's page, each with its share of misses.
fn listed_runs(tab: BrowserTab) -> List<Text> {
  (runs, shares) = (tab.texts(css(".row-link")), tab.texts(css(".failures .share")))
  List.filled_by(runs.size, i => "{runs[i].replace("▸ ", "")}: {shares[i]}")
}

fn sort_by_misses(tab: BrowserTab) { tab.click(css(".failures th button", text: "Misses")) }

test "each listed run has its share of misses, and one click puts the worst first" {
  tab = open_tab("/")
  vary(tab, "Continue")
  by_number = listed_runs(tab)
  expect by_number.has("2: 14.3%")
  sort_by_misses(tab)
  expect listed_runs(tab)[..3] == ["116: 37.4%", "51: 37.1%", "61: 36.6%"]
  sort_by_misses(tab)
  expect listed_runs(tab) == by_number
}

test "runs that tie are in order of number on every page, and those with no taps come last" {
  set_time_limit(2m)
  var screen = copy examples.check_in
  screen.change_request(1, booking => booking.timeout = 500)
  wrong = batch.try_all(screen, 1).filter(it => not it.findings.is_empty())
  var wanted = List<Text>()
  for share in ["100.0%", "0.0%", "no taps"] {
    runs = wrong.filter(it => match share {
      "100.0%" => it.findings.any(found => found.problem.is_shift())
      "0.0%" => it.delays[0] <= 500 and not it.findings.any(found => found.problem.is_shift())
      else => it.delays[0] > 500
    })

    expect runs.size > 1
    wanted.append(runs.map(it => "{it.number}: {share}"))
  }

  tab = open_with(screen)
  sort_by_misses(tab)
  for i, part in wanted.chunks(25) {
    if i > 0 { tab.click(css(".pages button", text: "{i + 1}")) }
    expect listed_runs(tab) == part
  }
}

test "replaying a run plays its earliest miss, and one Undo takes it all back" {
  set_time_limit(2m)
  tab = open_tab("/")
  tab.set_frame_rate(10)
  vary(tab, "Continue")
  counts = (tile_counts(tab), misses(tab), listed_runs(tab))
  tab.click("Replay run 2")
  expect tap_times(tab) == "500 770 4000"
    and (tile_counts(tab), misses(tab), listed_runs(tab)) == counts
  expect becomes_true(5s, () => tab.texts(css("#own .finger")) == ["Missed! Tapped Upgrade"])

  tab.click("Undo")
  expect tap_times(tab) == "500 1500 4000"
  expect response_times(tab) == ["380 ms", "1,300 ms", "900 ms"]
}

test "replaying a run that has no miss plays the earliest tap that's caught, if any is" {
  (latest, times): (Ms, Str) = each((1999, "0 1000 1999"), (999, "0 0 999"))
  tab = open_with(pushed(0, latest, height: 200))
  tab.click("Edit Go")
  tab.click(css("#tile-1"))
  expect tap_times(tab) == times
}

fn named(tab: BrowserTab) -> List<Text> { tab.texts(css(".offers span")) }

test "the all-clear names a button that was tried at one time, and its offer finds the misses" {
  set_time_limit(2m)
  tab = open_tab("/")
  for fix in [
    "Hold 300 ms: Passenger blinks",
    "Hold 300 ms: Seat map blinks",
    "Keep error: Upgrade flashes an error when Offers is late",
  ] {
    tab.click(fix)
  }

  tab.click("Edit Continue")
  enter(tab, "Your tap", "3000")
  expect tab.is_visible("Cleared for takeoff")
  expect named(tab) == ["Continue was tried at only one time, 3,000 ms."]

  tab.click("Turn on its range: Continue")
  expect tap_times(tab) == "500 3000 4000" and not tab.is_visible("Cleared for takeoff")
  expect tab.is_visible("199 of 200 runs go wrong")
  expect misses(tab)[0] == "Continue: 18.8% of taps miss"

  for block in ["Seat map", "Upgrade"] { tab.click("Keep space: {block} moves Continue") }
  for (earliest, latest) in [("500", "4000"), ("0", "60000")] {
    enter(tab, "Earliest tap", earliest)
    enter(tab, "Latest tap", latest)
    expect tab.is_visible("Cleared for takeoff") and named(tab).is_empty()
    expect misses(tab) == ["Continue: 0.0% of taps miss"]
  }
}

test "the all-clear names a range of one tap, but no button that's untapped or never appears" {
  button = Block { id: 0, name: "Once", kind: :button, height: 56, tap_after: 6000 }
  lost = Request { id: 1, name: "Lost", delay: 9, fast: 9, slow: 9, timeout: 0 }
  tab = open_with(Design(requests: [lost], blocks: [
    Block { ..button, id: 4, name: "Untapped", tap_after: none },
    Block { ..button, id: 3, name: "Two", tap_range: TapRange { earliest: 6000, latest: 6001 } },
    Block { ..button, id: 2, name: "Narrow", tap_range: TapRange { earliest: 6000, latest: 6000 } },
    button,
    Block { ..button, id: 1, name: "Absent", needs: [1] },
  ]))

  expect named(tab).is_empty()
  set_error_limit(tab, 100)
  expect named(tab).map(it => Text(it.cut(' ').0)) == ["Narrow", "Once"]
  tab.click("Widen its range: Narrow")
  expect named(tab) == ["Once was tried at only one time, 6,000 ms."]
  tab.click("Edit Narrow")
  expect tap_times(tab) == "500 6000 6000"
}

test "the list's shares are in sight without scrolling sideways" {
  set_time_limit(2m)
  tab = open_with(pushed(1499, 60_000))
  for (width, height) in [(360, 800), (834, 1194), (1280, 720)] {
    tab.resize(width, height)
    wait(50ms)
    (panel, share) = (tab.bounding_box(css(".report")), tab.bounding_boxes(css(".share"))[0])
    expect share.x + share.width < panel.x + panel.width
    expect not tab.overflows_horizontally(css(".failures"))
  }
}
