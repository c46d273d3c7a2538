// Edits when a button is tapped. Your tap never leaves its range.
import ./design { Block, Ms, TapRange, usual_range, usual_tap }

pub fn set_tapped(edit block: Block, is_on: Bool) {
  block = Block { ..block, tap_after: if is_on { usual_tap } else { none }, tap_range: none }
}

// A range starts as the usual one, stretched to include your tap.
pub fn set_varied(edit block: Block, is_on: Bool) {
  tap = block.tap_after else return
  block.tap_range = if is_on {
    TapRange { earliest: min(usual_range.earliest, tap), latest: max(usual_range.latest, tap) }
  } else {
    none
  }
}

// Your tap stops at an end of its range.
pub fn set_tap(edit block: Block, time: Ms) {
  if block.tap_after is none { return }
  block.tap_after = if block.tap_range is some(range) { range.nearest(time) } else { time }
}

// An end that's moved past your tap, or past the other end, carries that along.
pub fn set_earliest(edit block: Block, time: Ms) {
  range = block.tap_range else return
  set_range(edit block, TapRange { earliest: time, latest: max(time, range.latest) })
}

pub fn set_latest(edit block: Block, time: Ms) {
  range = block.tap_range else return
  set_range(edit block, TapRange { earliest: min(time, range.earliest), latest: time })
}

fn set_range(edit block: Block, range: TapRange) {
  tap = block.tap_after else return
  block = Block { ..block, tap_after: range.nearest(tap), tap_range: range }
}
