import json
import ./examples { check_in }
import ./reader { read_design }
import ./samples { Sketch, SmallId }

type Edit = new_block(Kind) | new_request(Ms, Ms) | drop_block(SmallId) | drop_request(SmallId)

test "no series of edits makes a design that can't be read back" (
  sketch: Sketch,
  series: List<Edit>,
) {
  var screen = sketch.design()
  for step in series {
    match step {
      :new_block(kind) => _ = add_block(edit screen, kind)
      :new_request(pause, delay) => _ = add_request(edit screen, pause, delay)
      :drop_block(id) => screen.remove_block(id)
      :drop_request(id) => screen.remove_request(id)
    }

    expect read_design(json.encode(screen)) == screen
  }
}

test "a full screen takes no more" {
  var screen = copy check_in
  for _ in 0..30 {
    _ = (add_block(edit screen, :notice), add_request(edit screen, 0, 500))
  }

  expect (screen.blocks.size, screen.requests.size) == (24, 12)
  expect read_design(json.encode(screen)) == screen
}

test "removing a request from the middle of a chain joins its ends" {
  var screen = copy check_in
  screen.change_request(3, request => request.after = 2)
  screen.remove_request(2)
  expect screen.requests[1].after == 1
}

test "a new request's times are spread around its delay, and its slowest is in time" {
  (delay, times) =
    each((500, (100, 1000, 2500)), (2000, (400, 4000, 4000)), (40_000, (8000, 60_000, 60_000)))
  var screen = Design()
  _ = add_request(edit screen, 70, delay)
  added = screen.requests[0]
  expect (added.pause, added.delay) == (70, delay)
  expect (added.fast, added.slow, added.timeout) == times
}

test "a new button goes last, and is tapped by passengers who vary" {
  var screen = copy check_in
  id = add_block(edit screen, :button)
  expect screen.blocks[6].id == id and screen.blocks[6].tap_after == 1500
  expect screen.blocks[6].tap_range == design.TapRange { earliest: 500, latest: 4000 }
}
