// Why a missed tap is always reported: a button that makes no move is still under the finger.
part of run

proof fn miss_is_reported(lanes: [Lane], checks: Checks, tap: Tap, all: [Finding]) {
  require sight.is_true_tap(lanes, checks, tap) and sight.has_every_shift(lanes, checks, all)
  claim tap.hit == tap.button or is_shifted(lanes[tap.button].block.id, all)

  spec yours = lanes[tap.button].block.tap_after else 0
  prove sight.is_tried(lanes[tap.button], yours)

  if not is_shifted(lanes[tap.button].block.id, all) {
    holds_still(lanes, tap.button, tap.aimed_at, tap.at)
  }
}

pub proof fn holds_still(lanes: [Lane], index: Size, from: Int, until: Int) {
  require index < lanes.size and Int.min_value() <= from <= until <= Int.max_value()
  require every time in from + 1..=until { sight.movement(lanes, index, time) == 0 }
  claim sight.top(lanes, index, from) == sight.top(lanes, index, until)
  decreases until - from

  if from < until { holds_still(lanes, index, from, until - 1) }
}
