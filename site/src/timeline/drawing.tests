import json
import random
import test_tabs { BrowserTab, css, open_tab, wait }
import ../driving { open_at, open_with }
import ../pointing { drag_through, hold_and_move, pixels, spot_at }
import ../reading { drawn, response_times }
import ../rules/design { Design, Request, TapRange }
import ../rules/examples { check_in }

with test_tabs

test "a drag in either direction draws a request" {
  (from, to) = each((500, 1200), (1200, 500))
  tab = open_tab("/")
  hold_and_move(tab, "#drawing", from, to)
  expect tab.texts(css(".stroke")) == ["700 ms"]
  tab.pointer_up()
  expect drawn(tab, "[data-request='4'] .bar") == "500 1200"
  expect tab.value("Name") == "Request"
}

test "a mouse draws a request even if it goes further up than sideways" {
  tab = open_at(1440, 900)
  (x, y) = spot_at(tab, 700)
  drag_through(tab, :mouse, css("#drawing"), [spot_at(tab, 500), (x, y - 100.0)])
  expect response_times(tab) == ["380 ms", "1,300 ms", "900 ms", "200 ms"]
  expect tab.value("And a pause of") == "500"
}

// Its timeline is 100 seconds long.
const long_wait = Design(requests: [
  Request { id: 1, name: "Visa", pause: 30_000, delay: 0, fast: 0, slow: 60_000, timeout: 0 },
])

test "a request can be drawn across the end of the first minute" {
  tab = open_with(long_wait)
  hold_and_move(tab, "#drawing", 55_000, 70_000)
  tab.pointer_up()
  expect (tab.value("And a pause of"), tab.value("In your run")) == ("55000", "15000")
}

test "a drag anywhere, either way, draws what it covers, as far as a pause and a delay can go" {
  (left, right, times) = each(
    (10_000, 50_000, (10_000, 40_000)),
    (40_000, 90_000, (40_000, 50_000)),
    (10_000, 90_000, (10_000, 60_000)),
    (70_000, 90_000, (60_000, 30_000)),
  )

  (from, to) = each((left, right), (right, left))
  tab = open_with(long_wait)
  hold_and_move(tab, "#drawing", from, to)
  shown = drawn(tab, ".stroke")
  tab.pointer_up()
  expect shown == "{times.0} {times.0 + times.1}"
  expect (tab.value("And a pause of"), tab.value("In your run")) == ("{times.0}", "{times.1}")
}

test "a click, or a drag that's canceled, draws nothing" {
  tab = open_tab("/")
  tab.click(css("#drawing"))
  hold_and_move(tab, "#drawing", 500, 1200)
  tab.press("escape")
  tab.pointer_up()
  expect tab.count(css("[data-request]")) == 3 and tab.is_disabled("Undo")
}

const hint = "Drag along this line to draw a request"

// Swipes from a point of the empty track, and returns how far up the page has gone.
fn swipe(tab: BrowserTab, x: F64, y: F64, path: [(F64, F64)]) -> F64 {
  top = tab.bounding_box(css("h1")).y
  spots = path.map(((across, down)) => (x + across, y + down))
  drag_through(tab, :finger, css("#drawing"), [(x, y)] + spots)
  wait(50ms)
  top - tab.bounding_box(css("h1")).y
}

test "a swipe up from the empty track scrolls the page, and draws nothing" {
  set_time_limit(2m)

  // A negative start counts from the right end.
  (width, height, start) =
    each((390, 800, -120.0), (390, 800, -60.0), (834, 1194, 100.0), (834, 1194, -60.0))
  tab = open_at(width, height)
  track = tab.bounding_box(css("#drawing"))
  x = if start < 0.0 { track.width + start } else { start }
  expect swipe(tab, x, track.height / 2.0, [(5.0, -200.0)]) > 100.0
  expect tab.count(css("[data-request]")) == 3 and tab.is_disabled("Undo")
  expect tab.texts(css("#drawing")) == [hint]
}

test "a finger that drifts as it goes along the track draws" {
  tab = open_at(834, 1194)
  expect swipe(tab, pixels(tab, 500), 13.0, [(pixels(tab, 700), 5.0)]) == 0.0
  expect drawn(tab, "[data-request='4'] .bar") == "500 1200"
}

test "wherever a finger starts and however it wobbles, it draws only if it goes mostly sideways" {
  set_time_limit(4m)
  (width, height) = each((390, 800), (834, 1194))
  tab = open_at(width, height)

  // Handles touch the track from above and from below.
  var button = copy check_in.blocks[5]
  button.tap_range = TapRange { earliest: 500, latest: 4000 }
  screen = Design(requests: check_in.requests, blocks: [button] + check_in.blocks[..5])
  tab.store(:local, "design", json.encode(screen))
  track = tab.bounding_box(css("#drawing"))
  var rng = random.new(1)
  for time in [100, 380, 880, 1880, 2500, 4380] {
    for y in [1.0, track.height / 2.0, track.height - 2.0] {
      wobble = (F64(rng.below(11) - 5), F64(rng.below(11) - 5))
      along = if time < 2500 { 90.0 } else { -90.0 }
      drift = rng.float() * 1.2 - 0.6
      match rng.below(4) {
        0 => {
          expect swipe(tab, pixels(tab, time), y, [wobble, (along, along * drift)]) == 0.0
          expect tab.count(css("[data-request]")) == 4
          tab.press("ctrl+z")
        }

        // Once a finger has set off sideways, the browser won't scroll.
        1 => _ = swipe(tab, pixels(tab, time), y, [(along / 3.0, 0.0), (along / 3.0, -90.0)])
        else => {
          expect swipe(tab, pixels(tab, time), y, [wobble, (90.0 * drift, -90.0)]) > 40.0
          tab.scroll_by(css("#drawing"), 0.0, -500.0)
          wait(50ms)
        }
      }

      expect tab.is_disabled("Undo") and tab.texts(css("#drawing")) == [hint]
    }
  }
}
