// The three runs that play side by side.
import ../rules/run { Run }
import ./document

pub live fast = Run(document.design, document.design.requests.map(request => request.fast))
pub live own = Run(document.design, document.design.requests.map(request => request.delay))
pub live slow = Run(document.design, document.design.requests.map(request => request.slow))

pub live end = max(@own.ends_at(), max(@fast.ends_at(), @slow.ends_at()))
