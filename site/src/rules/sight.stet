// What a passenger sees and does, given what each block shows. The layout, the taps and the
// findings are proved against this. It has its own copy of the sizes in README.md, and must not
// call their code.
import ./design { Block, Checks }
import ./replay { Lane }
import ./schedule { Phase }
import ./taps { Tap }

pub spec fn height(block: Block, phase: Phase) -> Int {
  is_skeleton = phase == :placeholder and block.placeholder?.style == :skeleton
  if block.keeps_space or phase == :content or is_skeleton { return block.height }
  if phase == :blank { 0 } else { min(72, block.height) }
}

// A block that takes no room has no gap below it either.
pub spec fn room(lane: Lane, time: Int) -> Int {
  phase = lane.phase_at(time)
  if phase == :blank and not lane.block.keeps_space { 0 } else { height(lane.block, phase) + 12 }
}

pub spec fn top(lanes: [Lane], index: Int, time: Int) -> Int {
  require 0 <= index < lanes.size

  16 + lanes[..index].sum(lane => room(lane, time))
}

// Whether this block shows something `y` from the top of the screen.
pub spec fn covers(lanes: [Lane], index: Int, y: Int, time: Int) -> Bool {
  require 0 <= index < lanes.size

  lanes[index].phase_at(time) != :blank
    and 0 <= y - top(lanes, index, time) < height(lanes[index].block, lanes[index].phase_at(time))
}

pub spec fn is_tapped(lane: Lane) -> Bool {
  lane.schedule.content_at is not none and lane.block.tap_after is not none
}

// The tap comes its set time after the button appears, at what was the button's middle when the
// passenger aimed, and hits whatever is there now.
pub spec fn is_true_tap(lanes: [Lane], checks: Checks, tap: Tap) -> Bool {
  tap.button < lanes.size
    and lanes[tap.button].schedule.content_at is some(appears)
    and lanes[tap.button].block.tap_after is some(after)
    and tap.at == appears + after
    and tap.aimed_at == tap.at - min(after, checks.aim)
    and tap.y == top(lanes, tap.button, tap.aimed_at) + lanes[tap.button].block.height / 2
    and every index in 0..lanes.size { (tap.hit == index) == covers(lanes, index, tap.y, tap.at) }
    and if tap.hit is some(index) { index < lanes.size } else { true }
}
