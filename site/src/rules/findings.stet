// Looks through a replay for flicker, and for buttons that move just before a tap.
import ./design { Checks, Id, TapRange }
import ./layout
import ./replay { Lane, Replay }
import ./schedule { Phase }
import ./sight
import ./taps

pub type Problem =
  | blink(block: Id)
  | error_flash(block: Id, request: Id)
  | shift(button: Id, pusher: Id)

// Something that flickers shows between `from` and `until`. A button moves `distance` down the
// screen at `from`, and your tap comes at `until`. If the button has a range, `caught` has the taps
// that the move catches, and if yours isn't among them, `until` is just the moment of the move.
pub data Finding {
  problem: Problem,
  from: Int,
  until: Int,
  distance: Int = 0,
  caught: TapRange? = none,
}

// The moment at which a still picture shows it best.
pub fn Finding.moment(self) -> Int {
  if @problem.is_shift() { @until } else { @from }
}

// The block in which the passenger sees it.
pub fn Problem.block(self) -> Id {
  match self {
    :blink(block) | :error_flash(block, _) | :shift(block, _) => block
  }
}

pub fn Problem.is_shift(self) -> Bool { self is :shift(_, _) }

// Everything that goes wrong, earliest first.
pub fn find(played: Replay, checks: Checks) -> List<Finding> {
  claim sight.is_true_report(played.lanes, checks, result)
  claim every i in 1..result.size { result[i - 1].from <= result[i].from }

  var flickers = played.lanes.filter_map(lane => find_blink(lane, checks))
  flickers.append(played.lanes.filter_map(lane => find_error_flash(lane, checks)))

  var found = List<Finding>()
  for time in turning_points(played.lanes) {
    found.append(flickers.filter(flicker => flicker.from == time))
    found.append(find_shifts(played.lanes, checks, time))
  }

  found
}

fn find_blink(lane: Lane, checks: Checks) -> Finding? {
  spec appears = lane.schedule.placeholder_at
  spec goes_soon = any time: Int {
    appears < time < appears + checks.blink and lane.phase_at(time) != :placeholder
  }

  claim (result is not none) == (lane.phase_at(appears) == :placeholder and goes_soon)
  claim is_flicker_of(result, lane, :placeholder, checks)

  prove lane.phase_at(lane.schedule.error_at) != :placeholder
  too_brief(:blink(lane.block.id), lane.schedule.placeholder_at, lane.schedule.error_at, checks)
}

fn find_error_flash(lane: Lane, checks: Checks) -> Finding? {
  claim is_flicker_of(result, lane, :error, checks)

  timeout = try lane.wait.timeout()
  replaced_at = try lane.schedule.content_at
  spec appears = lane.schedule.error_at
  prove lane.phase_at(replaced_at) != :error
  prove (lane.phase_at(appears) == :error) == (appears < replaced_at)
  too_brief(
    :error_flash(lane.block.id, timeout.request),
    lane.schedule.error_at,
    replaced_at,
    checks,
  )
}

spec fn is_flicker_of(found: Finding?, lane: Lane, phase: Phase, checks: Checks) -> Bool {
  (if found is some(it) { sight.names_flicker(it, lane, phase) }) and every from: Int {
    every until: Int {
      sight.is_brief(lane, phase, from, until, checks)
        == (found is some(it) and it.from == from and it.until == until)
    }
  }
}

fn too_brief(problem: Problem, from: Int, until: Int, checks: Checks) -> Finding? {
  if 0 < until - from < checks.blink { Finding { problem, from, until } } else { none }
}

// The only moments at which these blocks can change.
fn turning_points(lanes: [Lane]) -> List<Int> {
  claim every time: Int {
    if time > Int.min_value() and not result.has(time) {
      every lane in lanes { lane.phase_at(time) == lane.phase_at(time - 1) }
    }
  }

  Set.of(lanes.flat_map(lane => lane.schedule.spells().map(spell => spell.from)))
    .map(it => it)
    .sorted()
}

// Each button that moves at this moment, if that catches your tap or another in its range. A range
// may be caught at every moment, so all the buttons share one pass down the screen.
fn find_shifts(lanes: [Lane], checks: Checks, time: Int) -> List<Finding> {
  growths = lanes.map(lane => growth(lane, time))

  // If several blocks change at once, the one that takes the button furthest that way is blamed.
  var found = List<Finding>(), distance = 0, grows_most = 0, shrinks_most = 0
  for button, lane in lanes {
    if distance != 0 {
      pusher = lanes[if distance > 0 { grows_most } else { shrinks_most }].block.id
      if find_shift(lane, checks, time, distance, pusher) is some(shift) { found.push(shift) }
    }

    distance += growths[button]
    if growths[button] > growths[grows_most] { grows_most = button }
    if growths[button] < growths[shrinks_most] { shrinks_most = button }
  }

  found
}

fn find_shift(lane: Lane, checks: Checks, time: Int, distance: Int, pusher: Id) -> Finding? {
  caught = try taps.caught_at(lane, checks, time)
  (appears, yours) = (try lane.schedule.content_at, try lane.block.tap_after)
  Finding {
    problem: :shift(lane.block.id, pusher),
    from: time,
    until: if caught.has(yours) { appears + yours } else { time },
    distance,
    caught: if lane.block.tap_range is none { none } else { caught },
  }
}

fn growth(lane: Lane, time: Int) -> Int {
  if lane.schedule.next_change(time - 1) != time { return 0 }
  layout.room_at(lane, time) - layout.room_at(lane, time - 1)
}
