// Cuts a replay into the stretches in which nothing changes, and lays each out once. A range of
// 60,000 taps can then be judged in a few dozen steps.
import ./design { max_ms }
import ./layout { Slot, are_stacked, lay_out, shows }
import ./replay { Lane }
import ./sight

// There's a slot for each lane.
pub data Frame { from: Int, until: Int, slots: List<Slot> }

pub spec fn is_true(frame: Frame, lanes: [Lane]) -> Bool {
  are_stacked(frame.slots)
    and every time in frame.from..frame.until { shows(frame.slots, lanes, time) }
}

// Each frame is true, and begins as the one before it ends.
pub spec fn is_film(film: [Frame], lanes: [Lane]) -> Bool {
  (every frame in film { is_true(frame, lanes) }) and every i, frame in film {
    frame.from == if i == 0 { 0 } else { film[i - 1].until }
  }
}

// The frames in order, from when the screen opens until after the latest tap that there could be.
pub fn all(lanes: [Lane]) -> List<Frame> {
  claim is_film(result, lanes)

  var frames = List<Frame>(), from = 0
  loop {
    invariant is_film(frames, lanes) and from == (frames.last()?.until else 0)

    next = next_change(lanes, from)
    frame = Frame { from, until: next else (from + max_ms + 1), slots: lay_out(lanes, from) }
    prove every time in frame.from..frame.until { shows(frame.slots, lanes, time) } by {
      prove every i in 0..lanes.size { sight.top(lanes, i, time) == sight.top(lanes, i, from) }
    }

    frames.push(frame)
    from = next else return frames
  }
}

fn next_change(lanes: [Lane], time: Int) -> Int? {
  claim every later: Int {
    if time <= later and (if result is some(change) { later < change }) {
      every lane in lanes { lane.phase_at(later) == lane.phase_at(time) }
    }
  }

  var next: Int? = none
  for lane in lanes {
    at = lane.schedule.next_change(time) else continue
    next = min(at, next else at)
  }

  next
}
