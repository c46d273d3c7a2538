// The three runs that play side by side.
import ../rules/axis { Axis }
import ../rules/run { Pace }
import ./document

pub live fast = Pace.fast.run(document.design)
pub live own = Pace.own.run(document.design)
pub live slow = Pace.slow.run(document.design)

pub live are_steady =
  @fast.findings.is_empty() and @own.findings.is_empty() and @slow.findings.is_empty()

pub live end = max(@own.ends_at(), max(@fast.ends_at(), @slow.ends_at()))

// This ignores a drag in progress, so that the track holds still under the pointer.
pub live scale = Axis(document.committed)
