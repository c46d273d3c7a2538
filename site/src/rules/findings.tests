import ./design { Block, Design, Ms, Placeholder, Request }
import ./samples { Sketch, Tiny, horizon }

// The button is there from the start, and is tapped at 1,500 ms.
const screen = Design {
  requests: [
    Request { id: 1, name: "Seats", delay: 0, fast: 0, slow: 0, timeout: 2000, allows_late: true },
  ],
  blocks: [
    Block {
      id: 1,
      name: "Seat map",
      kind: :seat_map,
      height: 170,
      needs: [1],
      placeholder: Placeholder { style: :spinner, delay: 200, minimum: 0 },
    },
    Block { id: 2, name: "Continue", kind: :button, height: 56, tap_after: 1500 },
  ],
}

fn found_with(delay: Ms) -> List<Finding> { find(replay.play(screen, [delay]), screen.checks) }

test "a spinner blinks if it shows for less than the limit" {
  expect found_with(200) == []
  expect found_with(499) == [Finding { problem: :blink(1), from: 200, until: 499 }]
  expect found_with(500) == []
}

test "an error that's soon replaced is a flash" {
  expect found_with(2100) == [Finding { problem: :error_flash(1, 1), from: 2000, until: 2100 }]
  expect found_with(2300) == []
}

test "a move counts from just after the aim until the very moment of the tap" {
  expect found_with(1000) == []
  expect found_with(1001)
    == [Finding { problem: :shift(2, 1), from: 1001, until: 1500, distance: 98 }]
  expect found_with(1500).size == 1
  expect found_with(1501) == []
}

test "a tap lands on whatever has taken the button's place" {
  missed = taps.all(replay.play(screen, [1200]).lanes, screen.checks)
  expect missed == [Tap { button: 1, aimed_at: 1000, at: 1500, y: 16 + 72 + 12 + 28, hit: 0 }]
  expect not taps.all(replay.play(screen, [900]).lanes, screen.checks)[0].is_miss()
}

test "a block that shrinks is blamed for pulling the button up, and not one that holds still" {
  heading = Block { id: 3, name: "Heading", kind: :heading, height: 44 }
  var shrinking = copy screen
  shrinking.requests[0].timeout = 1200
  shrinking.blocks[0].placeholder = Placeholder { style: :skeleton, delay: 0, minimum: 0 }
  shrinking.blocks.insert(0, heading)
  found = find(replay.play(shrinking, [9000]), screen.checks)
  expect found == [Finding { problem: :shift(2, 1), from: 1200, until: 1500, distance: -98 }]
}

// Watches one block at every millisecond, and gives each finding's from, until and distance.
fn watch(lanes: [Lane], index: Size, checks: Checks) -> List<(Int, Int, Int)> {
  lane = lanes[index]
  var seen = List<(Int, Int, Int)>(), since = 0
  for now in 0..horizon {
    (was, phase) = (lane.phase_at(now - 1), lane.phase_at(now))
    if was != phase {
      if was != :blank and now - since < checks.blink { seen.push((since, now, 0)) }
      since = now
    } else if phase == :content and lane.block.tap_after is some(after) {
      moved = layout.top_at(lanes, index, now) - layout.top_at(lanes, index, now - 1)
      if moved != 0 and 0 <= since + after - now < checks.aim {
        seen.push((now, since + after, moved))
      }
    }
  }

  seen
}

test "the findings are those of someone who watches every millisecond" (
  sketch: Sketch,
  blink: Tiny,
  aim: Tiny,
) {
  played = replay.play(sketch.design(), sketch.delays())
  checks = Checks { blink, aim }
  for index, lane in played.lanes {
    own = find(played, checks).filter(it => it.problem.block() == lane.block.id)
    expect own.map(it => (it.from, it.until, it.distance)) == watch(played.lanes, index, checks)
  }
}
