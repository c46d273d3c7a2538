// The stretch of time that the timeline shows.
import ./design { Design }
import ./run { Pace }

const least_span = 3000
const most_steps = 12

// It runs from 0 to `span`, and has a tick at every `step`.
pub data Axis { span: Int, step: Int }

// It holds all three runs, with some room left over to drag a response into.
pub fn Axis.new(design: Design) -> Axis {
  var needed = least_span
  for pace in Pace.all { needed = max(needed, pace.run(design).ends_at() * 21 / 20) }

  step = step_for(needed)
  Axis { span: needed.ceil_div(step) * step, step }
}

// The least of 500, 1,000, 2,000, 5,000 and so on that covers this much time.
fn step_for(needed: Int) -> Int {
  var power = 1000
  loop {
    for step in [power / 2, power, power * 2] {
      if needed <= step * most_steps { return step }
    }

    power *= 10
  }
}
