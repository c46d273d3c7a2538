// Cuts a replay into the stretches in which nothing changes, and lays each out once. A range of
// 60,000 taps can then be judged in a few dozen steps.
import ./layout
import ./replay { Lane }
import ./sight

// A block shows something from `top` down to just above `bottom`. They're equal while it's blank.
pub data Slot { top: Int, bottom: Int }

// There's a slot for each lane. The last frame has no end.
pub data Frame { from: Int, until: Int?, slots: List<Slot> }

pub fn Frame.is_over_at(self, time: Int) -> Bool { @until is some(end) and end <= time }

// The position of the block that shows something `y` from the top of the screen.
pub fn Frame.find(self, y: Int) -> Size? { @slots.find_where(slot => slot.top <= y < slot.bottom) }

// The frames from when the screen opens, in order.
pub fn all(lanes: [Lane]) -> List<Frame> {
  var frames = List<Frame>(), from = 0
  loop {
    until = next_change(lanes, from)
    frames.push(Frame { from, until, slots: lay_out(lanes, from) })
    from = until else return frames
  }
}

fn next_change(lanes: [Lane], time: Int) -> Int? {
  lanes.filter_map(lane => lane.schedule.next_change(time)).min()
}

fn lay_out(lanes: [Lane], time: Int) -> List<Slot> {
  var slots = List<Slot>(), top = layout.margin
  for lane in lanes {
    phase = lane.phase_at(time)
    height = if phase == :blank { 0 } else { layout.height_in(lane.block, phase) }
    slots.push(Slot { top, bottom: top + height })
    top += layout.room_at(lane, time)
  }

  slots
}
