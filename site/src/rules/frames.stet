// Cuts a replay into the stretches in which nothing changes, and lays each out once. A range of
// 60,000 taps can then be judged in a few dozen steps.
import ./design { max_ms }
import ./layout { Slot, are_stacked, lay_out, shows }
import ./replay { Lane }
import ./sight

part proofs/frames

// There's a slot for each lane.
pub data Frame { from: Int, until: Int, slots: List<Slot> }

pub spec fn is_true(frame: Frame, lanes: [Lane]) -> Bool {
  are_stacked(frame.slots)
    and every time in frame.from..frame.until { shows(frame.slots, lanes, time) }
}

// Each frame is true, and begins as the one before it ends.
pub spec fn is_film(film: [Frame], lanes: [Lane]) -> Bool {
  (every frame in film { is_true(frame, lanes) }) and every i, frame in film {
    frame.from == if i == 0 { 0 } else { film[i - 1].until }
  }
}

// The only moments at which these blocks can change, in order.
pub fn turning_points(lanes: [Lane]) -> List<Int> {
  claim every time: Int {
    if not result.has(time) {
      every lane in lanes {
        lane.phase_at(time) == if time > Int.min_value() { lane.phase_at(time - 1) } else { :blank }
      }
    }
  }

  claim every i in 1..result.size { result[i - 1] <= result[i] }

  var times = Set<Int>()
  for i, lane in lanes {
    invariant every done in lanes[..i] {
      times.has(done.schedule.placeholder_at)
        and times.has(done.schedule.error_at)
        and if done.schedule.content_at is some(at) { times.has(at) } else { true }
    }

    times.add(lane.schedule.placeholder_at)
    times.add(lane.schedule.error_at)
    if lane.schedule.content_at is some(at) { times.add(at) }
  }

  times.map(it => it).sorted()
}

// The frames in order, from when the screen opens until after the latest tap that there could be.
pub fn all(lanes: [Lane]) -> List<Frame> {
  claim is_film(result, lanes)

  times = turning_points(lanes)
  var frames = List<Frame>(), from = 0
  for i, until in times {
    invariant is_film(frames, lanes) and from == (frames.last()?.until else 0) and from >= 0
    invariant every time in times[..i] { time <= from }

    if until <= from { continue }
    prove every time in from + 1..until { not times.has(time) }
    frames.push(still_frame(lanes, from, until))
    from = until
  }

  frames.push(still_frame(lanes, from, from + max_ms + 1))
  frames
}

fn still_frame(lanes: [Lane], from: Int, until: Int) -> Frame {
  proved require from >= 0 and has_no_change(lanes, from, until)
  claim result.from == from and result.until == until and is_true(result, lanes)

  frame = Frame { from, until, slots: lay_out(lanes, from) }
  prove every time in from..until { shows(frame.slots, lanes, time) } by {
    phases_stay(lanes, from, time)
  }

  frame
}

// No block changes between these two moments.
spec fn has_no_change(lanes: [Lane], from: Int, until: Int) -> Bool {
  every time in from + 1..until {
    every lane in lanes { lane.phase_at(time) == lane.phase_at(time - 1) }
  }
}
