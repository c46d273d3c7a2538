// Cuts a replay into the stretches in which nothing changes, and lays each out once. A range of
// 60,000 taps can then be judged in a few dozen steps.
import ./design { max_ms }
import ./layout
import ./replay { Lane }
import ./sight

// A block shows something from `top` down to just above `bottom`. They're equal while it's blank.
pub data Slot { top: Int, bottom: Int }

// There's a slot for each lane.
pub data Frame { from: Int, until: Int, slots: List<Slot> }

// The position of the block that shows something `y` from the top of the screen.
pub fn Frame.find(self, y: Int) -> Size? {
  position = @slots.partition_point(slot => slot.bottom <= y)
  if position < @slots.size and @slots[position].top <= y { position } else { none }
}

// The frames in order, from when the screen opens until after the latest tap that there could be.
pub fn all(lanes: [Lane]) -> List<Frame> {
  var frames = List<Frame>(), from = 0
  loop {
    next = next_change(lanes, from)
    frames.push(Frame { from, until: next else (from + max_ms + 1), slots: lay_out(lanes, from) })
    from = next else return frames
  }
}

fn next_change(lanes: [Lane], time: Int) -> Int? {
  var next: Int? = none
  for lane in lanes {
    at = lane.schedule.next_change(time) else continue
    next = min(at, next else at)
  }

  next
}

fn lay_out(lanes: [Lane], time: Int) -> List<Slot> {
  var slots = List<Slot>(), top = layout.margin
  for lane in lanes {
    phase = lane.phase_at(time)
    height = layout.height_in(lane.block, phase)
    slots.push(Slot { top, bottom: if phase == :blank { top } else { top + height } })
    top += layout.room_for(height)
  }

  slots
}
