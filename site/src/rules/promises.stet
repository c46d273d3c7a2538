// The rules of the brief. `replay.play` claims each of them, so they're proved for every design,
// every set of response times and every moment.
import ./design { Design, Ms, Request }
import ./due
import ./network { Exchange }
import ./replay { Lane, Replay }

// Content never appears before all the responses it needs.
pub spec fn content_waits(design: Design, delays: [Ms], played: Replay, lane: Lane) -> Bool {
  every r in 0..delays.size {
    every time: Int {
      if lane.block.needs.has(design.requests[r].id) and lane.phase_at(time) == :content {
        played.exchanges[r].sent is some(sent) and sent + delays[r] <= time
      }
    }
  }
}

// A request isn't sent until the response that it follows can be used. That carries the rules about
// content and timeouts along a whole chain of requests.
pub spec fn waits_its_turn(request: Request, own: Exchange, earlier: [Exchange]) -> Bool {
  every before in earlier {
    if request.after == before.request and own.sent is some(sent) {
      before.outcome.ready_at() is some(ready) and ready + request.pause <= sent
    }
  }
}

// Nor is it sent any later, whether it follows another request or the opening of the screen.
pub spec fn sent_when_due(design: Design, delays: [Ms], played: Replay) -> Bool {
  every r, exchange in played.exchanges {
    exchange.request == design.requests[r].id
      and exchange.sent == due.sent_at(design.requests, delays, r)
  }
}

// A placeholder appears only at its delay, and then stays for its minimum time.
pub spec fn placeholder_stays(lane: Lane) -> Bool {
  every seen: Int {
    if lane.phase_at(seen) == :placeholder {
      lane.block.placeholder is some(chosen)
        and chosen.delay <= seen
        and every time in chosen.delay..chosen.delay + chosen.minimum {
          lane.phase_at(time) == :placeholder
        }
    }
  }
}

// A response that arrives after its timeout never replaces the error screen, unless that's allowed.
pub spec fn error_stays(design: Design, delays: [Ms], lane: Lane) -> Bool {
  every r, request in design.requests {
    if lane.block.needs.has(request.id)
        and delays[r] > request.timeout
        and not request.allows_late {
      every time: Int {
        lane.phase_at(time) != :content
          and (lane.phase_at(time) == :error) == (time >= lane.schedule.error_at)
      }
    }
  }
}

// A screen that showed nothing but errors would keep those rules, so the next two rule out that
// harm. A passenger whose responses all come in time sees no error, and gets every block.
pub spec fn no_false_alarm(design: Design, delays: [Ms], lane: Lane) -> Bool {
  (any r, request in design.requests { delays[r] > request.timeout })
    or (lane.schedule.content_at is not none and every time: Int { lane.phase_at(time) != :error })
}

// Once a block's responses can be used, only a placeholder's minimum time can keep it back.
pub spec fn no_needless_wait(exchanges: [Exchange], lane: Lane) -> Bool {
  every time: Size {
    if has_responses(exchanges, lane, time) and lane.phase_at(time) != :content {
      lane.phase_at(time) == :placeholder
        and lane.block.placeholder is some(chosen)
        and time < chosen.delay + chosen.minimum
    }
  }
}

spec fn has_responses(exchanges: [Exchange], lane: Lane, time: Int) -> Bool {
  every exchange in exchanges {
    if lane.block.needs.has(exchange.request) {
      exchange.outcome.ready_at() is some(at) and at <= time
    }
  }
}
