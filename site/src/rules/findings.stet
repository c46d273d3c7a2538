// Looks through a replay for flicker, and for buttons that move just before a tap.
import ./design { Checks, Id, TapRange }
import ./frames
import ./layout
import ./replay { Lane, Replay }
import ./schedule { Phase }
import ./sight
import ./taps

pub type Problem =
  | blink(block: Id)
  | error_flash(block: Id, request: Id)
  | shift(button: Id, pusher: Id)

// Something that flickers shows between `from` and `until`. A button moves `distance` down the
// screen at `from`, and your tap comes at `until`. If the button has a range, `caught` has the taps
// that the move catches, and if yours isn't among them, `until` is just the moment of the move.
pub data Finding {
  problem: Problem,
  from: Int,
  until: Int,
  distance: Int = 0,
  caught: TapRange? = none,
}

// The moment at which a still picture shows it best.
pub fn Finding.moment(self) -> Int {
  if @problem.is_shift() { @until } else { @from }
}

// The block in which the passenger sees it.
pub fn Problem.block(self) -> Id {
  match self {
    :blink(block) | :error_flash(block, _) | :shift(block, _) => block
  }
}

pub fn Problem.is_shift(self) -> Bool { self is :shift(_, _) }

// Everything that goes wrong, earliest first.
pub fn find(played: Replay, checks: Checks) -> List<Finding> {
  claim sight.is_true_report(played.lanes, checks, result)
  claim every i in 1..result.size { result[i - 1].from <= result[i].from }

  var flickers = played.lanes.filter_map(lane => find_blink(lane, checks))
  flickers.append(played.lanes.filter_map(lane => find_error_flash(lane, checks)))

  // A flicker begins at a turning point, as a move does, so going through those needs no sort.
  var found = List<Finding>()
  times = frames.turning_points(played.lanes)
  prove every flicker in flickers {
    sight.is_true_flicker(played.lanes, checks, flicker) and not flicker.problem.is_shift()
  }

  prove every flicker in flickers { times.has(flicker.from) } by {
    flicker_begins_at_a_change(played.lanes, checks, flicker)
  }

  prove sight.has_every_flicker(played.lanes, :placeholder, checks, flickers)
  prove sight.has_every_flicker(played.lanes, :error, checks, flickers)
  for i, time in times {
    invariant every it in found {
      flickers.has(it) or sight.is_true_shift(played.lanes, checks, it)
    }

    invariant every k in 1..found.size { found[k - 1].from <= found[k].from }
    invariant every it in found { i > 0 and it.from <= times[i - 1] }
    invariant every flicker in flickers {
      if times[..i].has(flicker.from) { found.has(flicker) }
    }

    invariant every done in times[..i] {
      done > Int.min_value() and every button in 0..played.lanes.size {
        has_shift(played.lanes, checks, button, done, found)
      }
    }

    found.append(flickers.filter(flicker => flicker.from == time))
    found.append(find_shifts(played.lanes, checks, time))
  }

  prove every flicker in flickers { found.has(flicker) }
  prove every time: Int {
    if time > Int.min_value() and not times.has(time) {
      every button in 0..played.lanes.size { sight.movement(played.lanes, button, time) == 0 }
    }
  }

  prove sight.has_every_shift(played.lanes, checks, found)
  prove sight.has_every_flicker(played.lanes, :placeholder, checks, found)
  prove sight.has_every_flicker(played.lanes, :error, checks, found)
  found
}

fn find_blink(lane: Lane, checks: Checks) -> Finding? {
  spec appears = lane.schedule.placeholder_at
  spec goes_soon = any time: Int {
    appears < time < appears + checks.blink and lane.phase_at(time) != :placeholder
  }

  claim (result is not none) == (lane.phase_at(appears) == :placeholder and goes_soon)
  claim is_flicker_of(result, lane, :placeholder, checks)

  prove lane.phase_at(lane.schedule.error_at) != :placeholder
  too_brief(:blink(lane.block.id), lane.schedule.placeholder_at, lane.schedule.error_at, checks)
}

fn find_error_flash(lane: Lane, checks: Checks) -> Finding? {
  claim is_flicker_of(result, lane, :error, checks)

  timeout = try lane.wait.timeout()
  replaced_at = try lane.schedule.content_at
  spec appears = lane.schedule.error_at
  prove lane.phase_at(replaced_at) != :error
  prove (lane.phase_at(appears) == :error) == (appears < replaced_at)
  too_brief(
    :error_flash(lane.block.id, timeout.request),
    lane.schedule.error_at,
    replaced_at,
    checks,
  )
}

spec fn is_flicker_of(found: Finding?, lane: Lane, phase: Phase, checks: Checks) -> Bool {
  (if found is some(it) { sight.names_flicker(it, lane, phase) }) and every from: Int {
    every until: Int {
      sight.is_brief(lane, phase, from, until, checks)
        == (found is some(it) and it.from == from and it.until == until)
    }
  }
}

fn too_brief(problem: Problem, from: Int, until: Int, checks: Checks) -> Finding? {
  if 0 < until - from < checks.blink { Finding { problem, from, until } } else { none }
}

proof fn flicker_begins_at_a_change(lanes: [Lane], checks: Checks, found: Finding) {
  require sight.is_true_flicker(lanes, checks, found)
  claim any lane in lanes {
    lane.phase_at(found.from)
      != if found.from > Int.min_value() { lane.phase_at(found.from - 1) } else { :blank }
  }
}

// Each button that moves at this moment, if that catches your tap or another in its range. A range
// may be caught at every moment, so all the buttons share one pass down the screen.
fn find_shifts(lanes: [Lane], checks: Checks, time: Int) -> List<Finding> {
  require time > Int.min_value()
  claim every found in result {
    found.from == time and sight.is_true_shift(lanes, checks, found)
  }

  claim every button in 0..lanes.size { has_shift(lanes, checks, button, time, result) }

  growths = lanes.map(lane => growth(lane, time))

  // If several blocks change at once, the one that takes the button furthest that way is blamed.
  var found = List<Finding>(), distance = 0, grows_most = 0, shrinks_most = 0
  for button, lane in lanes {
    // Whichever way the button moves, a block above it goes that way, so each shift so far is true.
    invariant if button < lanes.size { distance == sight.movement(lanes, button, time) }
    invariant 0 <= grows_most < max(button, 1) and 0 <= shrinks_most < max(button, 1)
    invariant if distance > 0 { growths[grows_most] > 0 }
    invariant if distance < 0 { growths[shrinks_most] < 0 }
    invariant every i in 0..button { growths[shrinks_most] <= growths[i] <= growths[grows_most] }
    invariant every i in 0..grows_most { growths[i] < growths[grows_most] }
    invariant every i in 0..shrinks_most { growths[i] > growths[shrinks_most] }
    invariant every it in found { it.from == time and sight.is_true_shift(lanes, checks, it) }
    invariant every above in 0..button { has_shift(lanes, checks, above, time, found) }

    if distance != 0 {
      pusher = if distance > 0 { grows_most } else { shrinks_most }
      if find_shift(lane, checks, time, distance, lanes[pusher].block.id) is some(shift) {
        prove sight.is_blamed(lanes, button, pusher, shift)
        found.push(shift)
      }
    }

    distance += growths[button]
    if growths[button] > growths[grows_most] { grows_most = button }
    if growths[button] < growths[shrinks_most] { shrinks_most = button }
  }

  found
}

spec fn has_shift(lanes: [Lane], checks: Checks, button: Int, time: Int, all: [Finding]) -> Bool {
  require 0 <= button < lanes.size

  if sight.is_just_before_tap(lanes[button], checks, time)
      and sight.movement(lanes, button, time) != 0 {
    any found in all { found.from == time and sight.is_move(lanes, button, found) }
  }
}

fn find_shift(lane: Lane, checks: Checks, time: Int, distance: Int, pusher: Id) -> Finding? {
  claim (result is not none) == sight.is_just_before_tap(lane, checks, time)
  claim if result is some(found) {
    found.problem == :shift(lane.block.id, pusher)
      and found.from == time
      and found.distance == distance
      and sight.names_its_taps(lane, checks, found)
  }

  caught = try taps.caught_at(lane, checks, time)
  prove sight.is_tried(lane, caught.earliest) and sight.catches(lane, checks, time, caught.earliest)
  (appears, yours) = (try lane.schedule.content_at, try lane.block.tap_after)
  Finding {
    problem: :shift(lane.block.id, pusher),
    from: time,
    until: if caught.has(yours) { appears + yours } else { time },
    distance,
    caught: if lane.block.tap_range is none { none } else { caught },
  }
}

fn growth(lane: Lane, time: Int) -> Int {
  claim time > Int.min_value() and result == sight.room(lane, time) - sight.room(lane, time - 1)

  // Few blocks change at any one turning point, and asking is quicker than measuring twice.
  if lane.schedule.next_change(time - 1) != time { return 0 }
  layout.room_at(lane, time) - layout.room_at(lane, time - 1)
}
