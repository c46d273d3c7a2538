// Looks through a replay for flicker, and for buttons that move just before a tap.
import ./design { Checks, Id }
import ./layout
import ./replay { Lane, Replay }
import ./taps { Tap }

pub type Problem =
  | blink(block: Id)
  | error_flash(block: Id, request: Id)
  | shift(button: Id, pusher: Id)

// Something that flickers shows between `from` and `until`. A button moves `distance` down the
// screen at `from`, and is tapped at `until`.
pub data Finding { problem: Problem, from: Int, until: Int, distance: Int = 0 }

// The moment at which a still picture shows it best.
pub fn Finding.moment(self) -> Int {
  if @problem.is_shift() { @until } else { @from }
}

// The block in which the passenger sees it.
pub fn Problem.block(self) -> Id {
  match self {
    :blink(block) | :error_flash(block, _) | :shift(block, _) => block
  }
}

pub fn Problem.is_shift(self) -> Bool { self is :shift(_, _) }

// Everything that goes wrong, earliest first.
pub fn find(played: Replay, checks: Checks) -> List<Finding> {
  var found = played.lanes.filter_map(lane => find_blink(lane, checks))
  found.append(played.lanes.filter_map(lane => find_error_flash(lane, checks)))
  for tap in taps.all(played.lanes, checks) { found.append(find_shifts(played.lanes, tap)) }
  found.sort_by(finding => finding.from)
  found
}

fn find_blink(lane: Lane, checks: Checks) -> Finding? {
  spec appears = lane.schedule.placeholder_at
  spec goes_soon = any time: Int {
    appears < time < appears + checks.blink and lane.phase_at(time) != :placeholder
  }

  claim (result is not none) == (lane.phase_at(appears) == :placeholder and goes_soon)

  prove lane.phase_at(lane.schedule.error_at) != :placeholder
  too_brief(:blink(lane.block.id), lane.schedule.placeholder_at, lane.schedule.error_at, checks)
}

fn find_error_flash(lane: Lane, checks: Checks) -> Finding? {
  timeout = try lane.wait.timeout()
  replaced_at = try lane.schedule.content_at
  too_brief(
    :error_flash(lane.block.id, timeout.request),
    lane.schedule.error_at,
    replaced_at,
    checks,
  )
}

fn too_brief(problem: Problem, from: Int, until: Int, checks: Checks) -> Finding? {
  if 0 < until - from < checks.blink { Finding { problem, from, until } } else { none }
}

// Each move of the button between the passenger's aim and their touch.
fn find_shifts(lanes: [Lane], tap: Tap) -> List<Finding> {
  above = lanes[..tap.button]
  var found = List<Finding>()
  for time in Set.of(above.flat_map(lane => lane.schedule.spells().map(spell => spell.from))) {
    if not (tap.aimed_at < time <= tap.at) { continue }
    distance = above.sum(lane => growth(lane, time))
    if distance == 0 { continue }

    // If several blocks change at once, the one that changes most gets the blame.
    pusher = above.max_by(lane => growth(lane, time).abs()) else panic("nothing moved the button")
    problem = Problem.shift(lanes[tap.button].block.id, pusher.block.id)
    found.push(Finding { problem, from: time, until: tap.at, distance })
  }

  found
}

fn growth(lane: Lane, time: Int) -> Int {
  layout.room_at(lane, time) - layout.room_at(lane, time - 1)
}
