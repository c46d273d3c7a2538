// Stacks the blocks down the kiosk's screen. Lengths are in the kiosk's own pixels.
import ./design { Block }
import ./replay { Lane }
import ./schedule { Phase }
import ./sight

pub const margin = 16
const gap = 12
const least_screen_height = 580

// A spinner or an error takes this much room, unless its block keeps its space.
const stub_height = 72

pub fn height_in(block: Block, phase: Phase) -> Size {
  claim result == sight.height(block, phase)
  claim result <= block.height

  if block.keeps_space { return block.height }
  match phase {
    :blank => 0
    :placeholder if block.placeholder?.style == :skeleton => block.height
    :placeholder | :error => min(stub_height, block.height)
    :content => block.height
  }
}

// How far a block pushes down the ones below it.
pub fn room_at(lane: Lane, time: Int) -> Int {
  claim result == sight.room(lane, time)

  room_for(height_in(lane.block, lane.phase_at(time)))
}

pub fn room_for(height: Size) -> Int {
  if height == 0 { 0 } else { height + gap }
}

pub fn top_at(lanes: [Lane], index: Size, time: Int) -> Int {
  require index < lanes.size
  claim result == sight.top(lanes, index, time)

  // A block never moves if all of those above it keep their space.
  claim if lanes[..index].all(lane => lane.block.keeps_space) {
    result == margin + lanes[..index].sum(lane => lane.block.height + gap)
  }

  var top = margin
  for above in lanes[..index] { top += room_at(above, time) }
  top
}

// The position of the block that shows something `y` from the top of the screen.
pub fn find_at(lanes: [Lane], y: Int, time: Int) -> Size? {
  claim if result is some(index) { index < lanes.size }
  claim every index in 0..lanes.size { (result == index) == sight.covers(lanes, index, y, time) }

  for index, lane in lanes {
    (phase, top) = (lane.phase_at(time), top_at(lanes, index, time))
    if phase != :blank and top <= y < top + height_in(lane.block, phase) { return index }
  }

  none
}

// The screen grows to hold its blocks, so that none is cut off.
pub fn screen_height(blocks: [Block]) -> Int {
  max(least_screen_height, 2 * margin + blocks.sum(block => block.height + gap) - gap)
}

pub proof fn nothing_is_cut_off(lanes: [Lane], index: Size, time: Int) {
  require index < lanes.size
  claim sight.top(lanes, index, time) + lanes[index].block.height
    < screen_height(lanes.map(lane => lane.block))
}
