import json
import random
import test_tabs { BoundingBox, BrowserTab, css, open_tab }
import ../driving { enter, open_at, vary }
import ../pointing { Pointer, drag_by, pixels, press_at }
import ../reading { drawn, stored_screen, tap_times }
import ../rules/design { Block, Design, Id, Request, TapRange }
import ../rules/edits

with test_tabs

// Presses the middle of one of a block's dots, and returns the requests that it then waits for.
fn press_dot(tab: BrowserTab, pointer: Pointer, block: Id, dot: Str) -> List<Text> {
  track = css("[data-lane='{block}']")
  (line, box) = (tab.bounding_box(track), tab.bounding_box(dot))
  press_at(tab, pointer, track, (box.x + box.width / 2.0 - line.x, line.height / 2.0))
  needs_of(tab, block)
}

fn needs_of(tab: BrowserTab, block: Id) -> List<Text> {
  screen = stored_screen(tab)
  found = screen.block(block) else panic("the block has gone")
  found.needs.map(id => Text(screen.request_name(id))).sorted()
}

test "a press on one of two dots that are side by side changes that one" {
  set_time_limit(2m)
  pointer = each(Pointer.mouse, Pointer.finger)
  (field, time) = each(("In your run", "450"), ("Slowest", "30000"))
  tab = open_at(1440, 900)
  tab.click("Edit Offers")
  enter(tab, field, time)
  tab.click("Edit Upgrade")
  expect press_dot(tab, pointer, 5, "Upgrade waits for Booking") == ["Booking", "Offers"]
  if time == "450" { expect tab.is_visible("100 of 200 runs go wrong") }
  expect press_dot(tab, pointer, 5, "Upgrade waits for Offers") == ["Booking"]
}

test "a dot beside the end of a range takes its own press, and the end can still be dragged" {
  pointer = each(Pointer.mouse, Pointer.finger)
  tab = open_at(1440, 900)
  vary(tab, "Continue")
  expect press_dot(tab, pointer, 6, "Continue waits for Offers") == ["Booking", "Offers"]
  expect drawn(tab, "[data-lane='6'] [data-phase='content']") == "900 5000"
  expect tap_times(tab) == "500 1500 4000"

  tab.click("Undo")
  drag_by(tab, pointer, "Earliest tap on Continue", -pixels(tab, 200))
  expect tap_times(tab) == "300 1500 4000" and needs_of(tab, 6) == ["Booking"]
}

// Four responses, a tap and the ends of its range all come within 300 ms, which is about 50 px.
fn crowded(edit rng: random.Rng) -> Design {
  requests = List.filled_by(4, i => {
    delay = 1000 + rng.below(300)
    Request { id: i + 1, name: "R{i + 1}", delay, fast: 0, slow: 4500, timeout: 5000 }
  })

  needed = requests.filter(_ => rng.below(3) == 0)
  appears = needed.map(request => Int(request.delay)).max() else 0
  taps = List.filled_by(3, _ => max(0, 1000 + rng.below(300) - appears)).sorted()
  button = Block {
    id: 1,
    name: "Go",
    kind: :button,
    height: 56,
    needs: needed.map(request => request.id),
    tap_after: taps[1],
    tap_range: TapRange { earliest: taps[0], latest: taps[2] },
  }

  Design(requests: requests, blocks: [button])
}

// Something that's drawn on a track. It's a circle, unless it's an end with its line at `line`.
data Shape { box: BoundingBox, request: Id? = none, line: F64? = none }

// How far outside it a point is. An end is a line 2 px wide, and a tab 8 px high.
fn Shape.distance(self, x: F64, y: F64) -> F64 {
  across = (x - @box.x - @box.width / 2.0).abs()
  down = (y - @box.y - @box.height / 2.0).abs()
  line = @line else return (across * across + down * down).sqrt() - @box.width / 2.0
  min(max(across - @box.width / 2.0, down - 4.0), max((x - line).abs() - 1.0, down - 11.0))
}

// What's on the button's track, from the top layer down, as README.md gives it.
fn layers(tab: BrowserTab, screen: Design, selected: Id?) -> List<Shape> {
  shown = screen.requests.filter(
    it => (selected else it.id) == it.id or screen.blocks[0].needs.has(it.id)
  )
  boxes = tab.bounding_boxes(css(".dot"))
  dots = List.filled_by(shown.size, i => Shape { box: boxes[i], request: shown[i].id }).reversed()
  [earliest, tap, latest] = tab.bounding_boxes(css(".range-end, .tap")) else panic("it has three")
  handles = [
    Shape { box: tap },
    Shape { box: latest, line: latest.x + 1.0 },
    Shape { box: earliest, line: earliest.x + earliest.width - 1.0 },
  ]

  dots.filter(dot => dot.request == selected) + handles + dots
}

// A point of any dot, and the request whose dot is seen there, or none if a handle covers it.
fn aim(edit rng: random.Rng, shapes: [Shape]) -> (F64, F64, Id?) {
  dots = shapes.filter(shape => shape.request is not none)
  loop {
    dot = dots[rng.below(dots.size)].box
    (x, y) = ((dot.x + rng.float() * dot.width).round(), (dot.y + rng.float() * dot.height).round())
    top = shapes.first_where(shape => shape.distance(x, y) < 1.5) else continue

    // A pixel on an edge belongs to both sides.
    if top.distance(x, y) < -1.0 { return (x, y, top.request) }
  }
}

test "however dots and handles crowd, a press changes the dot that's seen there and nothing else" {
  set_time_limit(4m)
  pointer = each(Pointer.mouse, Pointer.finger)
  tab = open_at(1440, 900)
  var rng = random.new(1), on_dots = 0, on_handles = 0
  while on_dots < 20 or on_handles < 5 {
    var screen = crowded(edit rng)
    tab.store(:local, "design", json.encode(screen))
    selected: Id? = if rng.below(3) == 0 { some(1 + rng.below(4)) } else { none }
    tab.click(if selected is some(id) { "Edit R{id}" } else { "Edit Go" })
    (x, y, seen) = aim(edit rng, layers(tab, screen, selected))
    track = tab.bounding_box(css("[data-lane]"))
    press_at(tab, pointer, css("[data-lane]"), (x - track.x, y - track.y))
    if seen is some(id) {
      screen.change_block(1, button => edits.toggle_need(edit button, id))
      on_dots += 1
    } else {
      on_handles += 1
    }

    expect stored_screen(tab) == screen
  }
}

test "a dot takes its press even if the entry that's being typed then moves it" {
  pointer = each(Pointer.mouse, Pointer.finger)
  tab = open_at(1440, 900)
  tab.click("Edit Offers")
  tab.type("In your run", "380")
  expect press_dot(tab, pointer, 4, "Seat map waits for Offers") == ["Offers", "Seats"]
  tab.click("Undo")
  expect needs_of(tab, 4) == ["Seats"] and tab.value("In your run") == "380"
  tab.click("Undo")
  expect tab.value("In your run") == "900" and tab.is_disabled("Undo")
}

test "a dot ties a block to a new request, and unties it" {
  tab = open_tab("/")
  tab.click("Add request")
  tab.click("Choose your seat waits for Request")
  expect drawn(tab, "[data-lane='1'] .spell") == "800 5000"
  tab.click("Choose your seat waits for Request")
  expect drawn(tab, "[data-lane='1'] .spell") == "0 5000"
}

test "of two responses that arrive together, the selected one's dot takes the click" {
  tab = open_tab("/")
  tab.click("Add request")
  tab.click("Add request")
  tab.click("Flight waits for Request 2")
  tab.click("Edit Request")
  dot = "Flight waits for Request"
  expect tab.bounding_box(dot).overlaps(tab.bounding_box("Flight waits for Request 2"))
  tab.click(dot)
  expect tab.attribute(dot, "aria-pressed") == "true"
}
