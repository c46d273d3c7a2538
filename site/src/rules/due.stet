// When things are due, from nothing but a design's requests and their response times. The promises
// hold a replay to these moments. They share no code with it, so that one slip can't change both.
// `r` is a position among the requests.
import ./design { Ms, Request }

// The position of the request that this one follows.
pub spec fn leader(requests: [Request], r: Int) -> Int? {
  require 0 <= r < requests.size
  claim if result is some(before) { 0 <= before < r }

  requests[..r].find_where(above => requests[r].after == above.id)
}

pub spec fn is_used(request: Request, delay: Ms) -> Bool {
  delay <= request.timeout or request.allows_late
}

// A request is sent a pause after the screen opens, or after the response that it follows. It's
// never sent if that response isn't used.
pub spec fn sent_at(requests: [Request], delays: [Ms], r: Int) -> Int? {
  require 0 <= r < requests.size == delays.size
  decreases r
  claim if result is some(at) { at >= 0 }

  before = leader(requests, r) else return requests[r].pause
  if not is_used(requests[before], delays[before]) { return none }
  (try sent_at(requests, delays, before)) + delays[before] + requests[r].pause
}

// When its response can be used, if it ever can.
pub spec fn ready_at(requests: [Request], delays: [Ms], r: Int) -> Int? {
  require 0 <= r < requests.size == delays.size

  if is_used(requests[r], delays[r]) {
    (try sent_at(requests, delays, r)) + delays[r]
  } else {
    none
  }
}

// The first timeout along the chain of requests that ends with this one.
pub spec fn timeout_at(requests: [Request], delays: [Ms], r: Int) -> Int? {
  require 0 <= r < requests.size == delays.size
  decreases r
  claim if result is some(at) { at >= 0 }
  claim if result is none { ready_at(requests, delays, r) is not none }

  if leader(requests, r) is some(before) and timeout_at(requests, delays, before) is some(at) {
    return at
  }

  if delays[r] <= requests[r].timeout { return none }
  (try sent_at(requests, delays, r)) + requests[r].timeout
}

// Whether every response along that chain beats its timeout, or ties with it.
pub spec fn is_in_time(requests: [Request], delays: [Ms], r: Int) -> Bool {
  require 0 <= r < requests.size == delays.size
  decreases r
  claim result == (timeout_at(requests, delays, r) is none)
  claim if every k, request in requests { delays[k] <= request.timeout } { result }

  delays[r] <= requests[r].timeout
    and if leader(requests, r) is some(before) {
      is_in_time(requests, delays, before)
    } else {
      true
    }
}
