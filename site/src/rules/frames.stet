// Cuts a replay into the stretches in which nothing changes, and lays each out once. A range of
// 60,000 taps can then be judged in a few dozen steps.
import ./design { max_ms }
import ./layout
import ./replay { Lane }
import ./sight

// A block shows something from `top` down to just above `bottom`. They're equal while it's blank.
pub data Slot { top: Int, bottom: Int }

// There's a slot for each lane.
pub data Frame { from: Int, until: Int, slots: List<Slot> }

// The blocks show just as the slots say at this moment.
pub spec fn shows(slots: [Slot], lanes: [Lane], time: Int) -> Bool {
  slots.size == lanes.size and every i, slot in slots {
    phase = lanes[i].phase_at(time)
    slot.top == sight.top(lanes, i, time)
      and slot.bottom
        == slot.top + (if phase == :blank { 0 } else { sight.height(lanes[i].block, phase) })
  }
}

pub spec fn are_stacked(slots: [Slot]) -> Bool {
  every i, slot in slots {
    slot.top <= slot.bottom and every above in 0..i { slots[above].bottom <= slot.top }
  }
}

pub spec fn is_true(frame: Frame, lanes: [Lane]) -> Bool {
  are_stacked(frame.slots)
    and every time in frame.from..frame.until { shows(frame.slots, lanes, time) }
}

// Each frame is true, and begins as the one before it ends.
pub spec fn is_film(film: [Frame], lanes: [Lane]) -> Bool {
  (every frame in film { is_true(frame, lanes) }) and every i, frame in film {
    frame.from == if i == 0 { 0 } else { film[i - 1].until }
  }
}

// The position of the block that shows something `y` from the top of the screen.
pub fn Frame.find(self, y: Int) -> Size? {
  proved require are_stacked(@slots)
  claim if result is some(index) { index < @slots.size }
  claim every index, slot in @slots { (result == index) == (slot.top <= y < slot.bottom) }

  position = @slots.partition_point(slot => slot.bottom <= y)
  if position < @slots.size and @slots[position].top <= y { position } else { none }
}

// The frames in order, from when the screen opens until after the latest tap that there could be.
pub fn all(lanes: [Lane]) -> List<Frame> {
  claim is_film(result, lanes)

  var frames = List<Frame>(), from = 0
  loop {
    invariant is_film(frames, lanes) and from == (frames.last()?.until else 0)

    next = next_change(lanes, from)
    frame = Frame { from, until: next else (from + max_ms + 1), slots: lay_out(lanes, from) }
    prove every time in frame.from..frame.until { shows(frame.slots, lanes, time) } by {
      prove every i in 0..lanes.size { sight.top(lanes, i, time) == sight.top(lanes, i, from) }
    }

    frames.push(frame)
    from = next else return frames
  }
}

fn next_change(lanes: [Lane], time: Int) -> Int? {
  claim every later: Int {
    if time <= later and (if result is some(change) { later < change }) {
      every lane in lanes { lane.phase_at(later) == lane.phase_at(time) }
    }
  }

  var next: Int? = none
  for lane in lanes {
    at = lane.schedule.next_change(time) else continue
    next = min(at, next else at)
  }

  next
}

fn lay_out(lanes: [Lane], time: Int) -> List<Slot> {
  claim shows(result, lanes, time) and are_stacked(result)

  var slots = List<Slot>(), top = layout.margin
  for i, lane in lanes {
    invariant slots.size == i and top == 16 + lanes[..i].sum(it => sight.room(it, time))

    phase = lane.phase_at(time)
    height = layout.height_in(lane.block, phase)
    slots.push(Slot { top, bottom: if phase == :blank { top } else { top + height } })
    top += layout.room_for(height)
  }

  slots
}
