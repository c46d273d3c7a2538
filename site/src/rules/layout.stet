// Stacks the blocks down the kiosk's screen. Lengths are in the kiosk's own pixels.
import ./design { Block }
import ./replay { Lane }
import ./schedule { Phase }
import ./sight

const margin = 16
const gap = 12
const least_screen_height = 580

// A spinner or an error takes this much room, unless its block keeps its space.
const stub_height = 72

pub fn height_in(block: Block, phase: Phase) -> Size {
  claim result == sight.height(block, phase)
  claim result <= block.height

  if block.keeps_space { return block.height }
  match phase {
    :blank => 0
    :placeholder if block.placeholder?.style == :skeleton => block.height
    :placeholder | :error => min(stub_height, block.height)
    :content => block.height
  }
}

// How far a block pushes down the ones below it.
pub fn room_at(lane: Lane, time: Int) -> Int {
  claim result == sight.room(lane, time)

  room_for(height_in(lane.block, lane.phase_at(time)))
}

fn room_for(height: Size) -> Int {
  if height == 0 { 0 } else { height + gap }
}

pub fn top_at(lanes: [Lane], index: Size, time: Int) -> Int {
  require index < lanes.size
  claim result == sight.top(lanes, index, time)

  // A block never moves if all of those above it keep their space.
  claim if lanes[..index].all(lane => lane.block.keeps_space) {
    result == margin + lanes[..index].sum(lane => lane.block.height + gap)
  }

  var top = margin
  for above in lanes[..index] { top += room_at(above, time) }
  top
}

// A block shows something from `top` down to just above `bottom`. They're equal while it's blank.
pub data Slot { top: Int, bottom: Int }

// The blocks show just as the slots say at this moment.
pub spec fn shows(slots: [Slot], lanes: [Lane], time: Int) -> Bool {
  slots.size == lanes.size and every i, slot in slots {
    phase = lanes[i].phase_at(time)
    slot.top == sight.top(lanes, i, time)
      and slot.bottom
        == slot.top + (if phase == :blank { 0 } else { sight.height(lanes[i].block, phase) })
  }
}

pub spec fn are_stacked(slots: [Slot]) -> Bool {
  every i, slot in slots {
    slot.top <= slot.bottom and every above in 0..i { slots[above].bottom <= slot.top }
  }
}

// A slot for each lane, at this moment.
pub fn lay_out(lanes: [Lane], time: Int) -> List<Slot> {
  claim shows(result, lanes, time) and are_stacked(result)

  var slots = List<Slot>(), top = margin
  for i, lane in lanes {
    invariant slots.size == i and top == 16 + lanes[..i].sum(it => sight.room(it, time))

    phase = lane.phase_at(time)
    height = height_in(lane.block, phase)
    slots.push(Slot { top, bottom: if phase == :blank { top } else { top + height } })
    top += room_for(height)
  }

  slots
}

// The position of the block that shows something `y` from the top of the screen.
pub fn find(slots: [Slot], y: Int) -> Size? {
  proved require are_stacked(slots)
  claim if result is some(index) { index < slots.size }
  claim every index, slot in slots { (result == index) == (slot.top <= y < slot.bottom) }

  position = slots.partition_point(slot => slot.bottom <= y)
  if position < slots.size and slots[position].top <= y { position } else { none }
}

// The screen grows to hold its blocks, so that none is cut off.
pub fn screen_height(blocks: [Block]) -> Int {
  max(least_screen_height, 2 * margin + blocks.sum(block => block.height + gap) - gap)
}

pub proof fn nothing_is_cut_off(lanes: [Lane], index: Size, time: Int) {
  require index < lanes.size
  claim sight.top(lanes, index, time) + lanes[index].block.height
    < screen_height(lanes.map(lane => lane.block))
}
