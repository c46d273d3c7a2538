import ./examples { check_in }
import ./reader { is_sound }
import ./samples { Sketch }

type SmallId = Int where 0 <= it <= 5
type Edit = new_block(Kind) | new_request(Ms, Ms) | drop_block(SmallId) | drop_request(SmallId)

test "no series of edits makes a design that can't be read back" (
  sketch: Sketch,
  series: List<Edit>,
) {
  var screen = sketch.design()
  for step in series {
    match step {
      :new_block(kind) => _ = add_block(edit screen, kind)
      :new_request(pause, delay) => _ = add_request(edit screen, pause, delay)
      :drop_block(id) => remove_block(edit screen, id)
      :drop_request(id) => remove_request(edit screen, id)
    }

    expect is_sound(screen)
  }
}

test "a full screen takes no more" {
  var screen = copy check_in
  for _ in 0..30 {
    _ = (add_block(edit screen, :notice), add_request(edit screen, 0, 500))
  }

  expect (screen.blocks.size, screen.requests.size) == (24, 12) and is_sound(screen)
}

test "removing a request from the middle of a chain joins its ends" {
  var screen = copy check_in
  screen.requests[2].after = 2
  remove_request(edit screen, 2)
  expect screen.requests[1].after == 1
}
