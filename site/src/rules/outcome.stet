// How a wait for one response, or for several, turns out. Every moment here and in the other rules
// is in milliseconds since the screen opened.
import ./design { Id }

pub data Timeout { at: Int, request: Id }

pub type Ending =
  | on_time(at: Int)
  // There was a timeout, and then a late response that the designer allows.
  | recovered(timeout: Timeout, at: Int)
  | failed(timeout: Timeout)

pub type Outcome = Ending where if it is :recovered(timeout, at) { timeout.at < at } else { true }

// When everything that was waited for can be used, if it ever can.
pub fn Ending.ready_at(self) -> Int? {
  match self {
    :on_time(at) | :recovered(_, at) => at
    :failed(_) => none
  }
}

pub fn Ending.timeout(self) -> Timeout? {
  match self {
    :on_time(_) => none
    :recovered(timeout, _) | :failed(timeout) => timeout
  }
}

// When there's first something to show, be it content or an error.
pub fn Ending.wait_ends(self) -> Int {
  match self {
    :on_time(at) => at
    :recovered(timeout, _) | :failed(timeout) => timeout.at
  }
}

// Waiting for two things ends at the later response, or at the earlier timeout.
pub fn both(a: Outcome, b: Outcome) -> Outcome {
  claim (result.ready_at() is none) == (a.ready_at() is none or b.ready_at() is none)
  claim if a.ready_at() is some(x) and b.ready_at() is some(y) { result.ready_at() == max(x, y) }
  claim (result.timeout() is none) == (a.timeout() is none and b.timeout() is none)

  timeout =
    earlier(a.timeout(), b.timeout()) else return :on_time(max(a.wait_ends(), b.wait_ends()))

  (some(first), some(second)) = (a.ready_at(), b.ready_at()) else return :failed(timeout)
  :recovered(timeout, max(first, second))
}

fn earlier(a: Timeout?, b: Timeout?) -> Timeout? {
  first = a else return b
  second = b else return a
  if second.at < first.at { second } else { first }
}
