// Works out when each request is sent and answered, given how long each response takes.
import ./design { Id, Ms, Request }
import ./due
import ./outcome { Outcome, Timeout, both }
import ./promises

// What became of one request. It's never sent if the one that it follows has failed.
pub data Exchange { key request: Id, sent: Int?, outcome: Outcome }

// It's sent, answered and timed out just when that's due.
pub spec fn is_punctual(exchange: Exchange, requests: [Request], delays: [Ms], r: Int) -> Bool {
  require 0 <= r < requests.size == delays.size

  exchange.request == requests[r].id
    and exchange.sent == due.sent_at(requests, delays, r)
    and exchange.outcome.ready_at() == due.ready_at(requests, delays, r)
    and exchange.outcome.timeout()?.at == due.timeout_at(requests, delays, r)
}

// A wait that recovers from a timeout names a request whose late response is allowed.
pub spec fn names_allowed_request(wait: Outcome, requests: [Request]) -> Bool {
  if wait is :recovered(timeout, _) {
    any request in requests { request.id == timeout.request and request.allows_late }
  }
}

// `delays` has a response time for each request.
pub fn exchange_all(requests: [Request], delays: [Ms]) -> List<Exchange> {
  require delays.size == requests.size
  proved require every i, request in requests { design.fits_below(request, requests[..i]) }
  claim result.size == requests.size
  claim every i in 0..requests.size { is_punctual(result[i], requests, delays, i) }
  claim every done in result { names_allowed_request(done.outcome, requests) }
  claim every i in 0..requests.size { promises.waits_its_turn(requests[i], result[i], result[..i]) }
  claim if every i in 0..requests.size { delays[i] <= requests[i].timeout } {
    every done in result { done.outcome is :on_time(_) }
  }

  var exchanges = List<Exchange>()
  for i, request in requests {
    invariant exchanges.size == i
    invariant every r in 0..i { is_punctual(exchanges[r], requests, delays, r) }

    before: Outcome = if request.after is some(id) {
      wait_for([id], exchanges)
    } else {
      :on_time(0)
    }

    // The wait before it is just its leader's, so it's punctual because that one is.
    spec leader = due.leader(requests, i)
    prove (leader is none) == (request.after is none)
    prove if leader is some(r) {
      every k in 0..i { (request.after == exchanges[k].request) == (k == r) }
    }

    prove if leader is some(r) { before.timeout() == exchanges[r].outcome.timeout() }
    prove if leader is some(r) { before.ready_at() == exchanges[r].outcome.ready_at() }
    exchange = send(request, delays[i], before)
    prove is_punctual(exchange, requests, delays, i)
    exchanges.push(exchange)
  }

  exchanges
}

fn send(request: Request, delay: Ms, before: Outcome) -> Exchange {
  cleared = before.ready_at()
    else return Exchange { request: request.id, sent: none, outcome: before }
  sent = cleared + request.pause
  Exchange { request: request.id, sent, outcome: both(before, answer(request, sent, delay)) }
}

// A response that arrives at the very moment of its timeout is on time.
fn answer(request: Request, sent: Int, delay: Ms) -> Outcome {
  if delay <= request.timeout { return :on_time(sent + delay) }
  timeout = Timeout { at: sent + request.timeout, request: request.id }
  if request.allows_late { :recovered(timeout, sent + delay) } else { :failed(timeout) }
}

// How it turns out to wait for all of these requests.
pub fn wait_for(needs: [Id], exchanges: [Exchange]) -> Outcome {
  claim if result.ready_at() is some(ready) {
    every done in exchanges {
      if needs.has(done.request) { done.outcome.ready_at() is some(at) and at <= ready }
    }
  }

  claim if result.ready_at() != 0 {
    any done in exchanges {
      needs.has(done.request) and done.outcome.ready_at() == result.ready_at()
    }
  }

  claim (result is :on_time(_)) == every done in exchanges {
    if needs.has(done.request) { done.outcome is :on_time(_) }
  }

  // The timeout is the earliest of theirs.
  claim every done in exchanges {
    if needs.has(done.request) and done.outcome.timeout() is some(own) {
      result.timeout() is some(first) and first.at <= own.at
    }
  }

  claim if result.timeout() is not none {
    any done in exchanges {
      needs.has(done.request) and done.outcome.timeout() == result.timeout()
    }
  }

  var all: Outcome = :on_time(0)
  for exchange in exchanges {
    if needs.has(exchange.request) { all = both(all, exchange.outcome) }
  }

  all
}
