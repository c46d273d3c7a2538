import ./design { Block, Design, Ms, Placeholder, Request }
import ./taps { Tap }

// The button is there from the start, and is tapped at 1,500 ms.
const screen = Design(
  requests: [
    Request { id: 1, name: "Seats", delay: 0, fast: 0, slow: 0, timeout: 2000, allows_late: true },
  ],
  blocks: [
    Block {
      id: 1,
      name: "Seat map",
      kind: :seat_map,
      height: 170,
      needs: [1],
      placeholder: Placeholder { style: :spinner, delay: 200, minimum: 0 },
    },
    Block { id: 2, name: "Continue", kind: :button, height: 56, tap_after: 1500 },
  ],
)

fn play_blocks(blocks: [Block], delay: Ms, timeout: Ms = 2000) -> Replay {
  requests = [Request { ..screen.requests[0], timeout }]
  replay.play(Design(requests: requests, blocks: blocks), [delay])
}

fn found_with(delay: Ms) -> List<Finding> { find(replay.play(screen, [delay]), screen.checks) }

test "a spinner blinks if it shows for less than the limit" {
  expect found_with(200) == []
  expect found_with(499) == [Finding { problem: :blink(1), from: 200, until: 499 }]
  expect found_with(500) == []
}

test "an error that's soon replaced is a flash" {
  expect found_with(2100) == [Finding { problem: :error_flash(1, 1), from: 2000, until: 2100 }]
  expect found_with(2300) == []
}

test "a move counts from just after the aim until the very moment of the tap" {
  expect found_with(1000) == []
  expect found_with(1001)
    == [Finding { problem: :shift(2, 1), from: 1001, until: 1500, distance: 98 }]
  expect found_with(1500).size == 1
  expect found_with(1501) == []
}

test "a tap lands on whatever has taken the button's place" {
  missed = taps.all(replay.play(screen, [1200]).lanes, screen.checks)
  expect missed == [Tap { button: 1, aimed_at: 1000, at: 1500, y: 16 + 72 + 12 + 28, hit: 0 }]
  expect not taps.all(replay.play(screen, [900]).lanes, screen.checks)[0].is_miss()
}

test "a block that shrinks is blamed for pulling the button up, and not one that holds still" {
  heading = Block { id: 3, name: "Heading", kind: :heading, height: 44 }
  skeleton = Placeholder { style: :skeleton, delay: 0, minimum: 0 }
  shrinks = Block { ..screen.blocks[0], placeholder: skeleton }
  found = find(play_blocks([heading, shrinks, screen.blocks[1]], 9000, timeout: 1200), Checks {})
  expect found == [Finding { problem: :shift(2, 1), from: 1200, until: 1500, distance: -98 }]
}

test "of two blocks that change at once the bigger is blamed, or the upper if they tie" {
  (height, blamed) = each((169, 1), (170, 7), (171, 7))
  other = Block { ..screen.blocks[0], id: 7, height }
  found = find(play_blocks([other] + screen.blocks, 1200), Checks {})
  expect found
    == [Finding { problem: :shift(2, blamed), from: 1200, until: 1500, distance: height + 26 }]
}

test "a block that pulls the button up isn't blamed when it moves down" {
  // At the timeout, the skeleton gives up 98 px, and the other two take 84 px each.
  skeleton = Placeholder { style: :skeleton, delay: 0, minimum: 0 }
  shrinks = Block { ..screen.blocks[0], placeholder: skeleton }
  grow = [7, 8].map(id => Block { ..screen.blocks[0], id, placeholder: none })
  played = play_blocks([shrinks, grow[0], grow[1], screen.blocks[1]], 9000, timeout: 1200)
  expect find(played, Checks {})
    == [Finding { problem: :shift(2, 7), from: 1200, until: 1500, distance: 70 }]
}

test "two changes that cancel out don't move the button" {
  skeleton = Placeholder { style: :skeleton, delay: 0, minimum: 0 }
  shrinks = Block { ..screen.blocks[0], id: 7, height: 156, placeholder: skeleton }
  grows = Block { ..screen.blocks[0], placeholder: none }
  played = play_blocks([shrinks, grows, screen.blocks[1]], 9000, timeout: 1200)
  expect played.lanes[..2].all(lane => lane.schedule.error_at == 1200)
  expect find(played, Checks {}) == []
}

test "a tap hits a block's first and last rows, and nothing in the gap below it" {
  // The tap is 128 px down, and the seat map ends 16 px lower than it's tall.
  (height, hit): (design.Height, Size?) = each((113, 0), (112, none), (101, none), (100, 1))
  tall = Block { ..screen.blocks[0], height }
  played = play_blocks([tall, screen.blocks[1]], 1200)
  expect taps.all(played.lanes, Checks {}).map(tap => (tap.y, tap.hit)) == [(128, hit)]
  expect taps.all(played.lanes, Checks {})[0].is_miss() == (height != 100)
}
