import extra/sortable/moves { Place }
import ./knobs { Knob }
import ./samples { Sketch, SmallId }

test "a knob sets its own time in the part that has its id, and nothing else" (
  sketch: Sketch,
  id: SmallId,
  value: Ms,
) {
  before = sketch.design()
  for knob in [Knob.pause(id), :response(id), :timeout(id), :tap(id)] {
    var after = copy before
    knob.set(edit after, value)
    expect after.requests == before.requests.map(it => Request {
      ..it,
      pause: if knob == :pause(it.id) { value } else { it.pause },
      delay: if knob == :response(it.id) { value } else { it.delay },
      timeout: if knob == :timeout(it.id) { value } else { it.timeout },
    })

    expect after.blocks == before.blocks.map(it => Block {
      ..it,
      tap_after: if knob == :tap(it.id) and it.tap_after is not none {
        value.clamp(it.tap_range?.earliest else 0, it.tap_range?.latest else max_ms)
      } else {
        it.tap_after
      },
    })
  }
}

test "a part is named and removed by its id, and the rest stay in order" (
  sketch: Sketch,
  id: SmallId,
) {
  before = sketch.design()
  expect before.blocks.all(it => before.block_name(it.id) == it.name)
  expect before.requests.all(it => before.request_name(it.id) == it.name)

  var after = copy before
  after.remove_block(id)
  after.remove_request(id)
  expect after.blocks == before.blocks
    .filter(it => it.id != id)
    .map(it => Block { ..it, needs: it.needs.filter(need => need != id) })

  leader = before.requests.first_where(it => it.id == id)?.after
  expect after.requests == before.requests
    .filter(it => it.id != id)
    .map(it => Request { ..it, after: if it.after == id { leader } else { it.after } })
}

test "a block is moved by its id" (sketch: Sketch) {
  var screen = sketch.design()
  [a, b, c, d] = copy screen.blocks else panic("a sketch has four blocks")
  (from, to) = (Place { list: 0, index: 3 }, Place { list: 0, index: 1 })
  screen.move_block(Move { id: d.id, from, to, before: b.id })
  expect screen.blocks == [a, d, b, c]
}

test "the knob at an end of a range moves that end of that button's range" (
  sketch: Sketch,
  id: SmallId,
  value: Ms,
) {
  before = sketch.design()
  var early = copy before, late = copy before
  Knob.earliest_tap(id).set(edit early, value)
  Knob.latest_tap(id).set(edit late, value)
  expect early.requests == before.requests and late.requests == before.requests
  for i, block in before.blocks {
    if block.id == id and block.tap_range is not none {
      expect early.blocks[i].tap_range?.earliest == value
        and late.blocks[i].tap_range?.latest == value
    } else {
      expect early.blocks[i] == block and late.blocks[i] == block
    }
  }
}
