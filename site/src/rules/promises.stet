// The rules of the brief. `replay.play` claims each of them, so they're proved for every design,
// every set of response times and every moment. Between them they fix what a block shows at each
// one.
import ./design { Block, Design, Ms, Request }
import ./due
import ./network { Exchange }
import ./replay { Lane, Replay }

// Content never appears before all the responses it needs.
pub spec fn content_waits(design: Design, delays: [Ms], played: Replay, lane: Lane) -> Bool {
  every r in 0..delays.size {
    every time: Int {
      if lane.block.needs.has(design.requests[r].id) and lane.phase_at(time) == :content {
        played.exchanges[r].sent is some(sent) and sent + delays[r] <= time
      }
    }
  }
}

// A request isn't sent until the response that it follows can be used. That carries the rules about
// content and timeouts along a whole chain of requests.
pub spec fn waits_its_turn(request: Request, own: Exchange, earlier: [Exchange]) -> Bool {
  every before in earlier {
    if request.after == before.request and own.sent is some(sent) {
      before.outcome.ready_at() is some(ready) and ready + request.pause <= sent
    }
  }
}

// Nor is it sent any later, whether it follows another request or the opening of the screen.
pub spec fn sent_when_due(design: Design, delays: [Ms], played: Replay) -> Bool {
  every r, exchange in played.exchanges {
    exchange.request == design.requests[r].id
      and exchange.sent == due.sent_at(design.requests, delays, r)
  }
}

// A placeholder appears only at its delay, and then stays for its minimum time.
pub spec fn placeholder_stays(lane: Lane) -> Bool {
  every seen: Int {
    if lane.phase_at(seen) == :placeholder {
      lane.block.placeholder is some(chosen)
        and chosen.delay <= seen
        and every time in chosen.delay..chosen.delay + chosen.minimum {
          lane.phase_at(time) == :placeholder
        }
    }
  }
}

// Of a block that plays alone: if it's still waiting at its placeholder's delay it shows that,
// until the wait and the minimum time are both over. Otherwise it never shows one.
pub spec fn placeholder_shows(design: Design, delays: [Ms], lane: Lane) -> Bool {
  every time: Size {
    (lane.phase_at(time) == :placeholder)
      == (lane.block.placeholder is some(chosen)
        and is_waiting(design, delays, lane.block, chosen.delay)
        and chosen.delay <= time
        and (time < chosen.delay + chosen.minimum or is_waiting(design, delays, lane.block, time)))
  }
}

// A response that arrives after its timeout never replaces the error screen, unless that's allowed.
// The next promise says when that error comes.
pub spec fn error_stays(design: Design, delays: [Ms], lane: Lane) -> Bool {
  every r, request in design.requests {
    if lane.block.needs.has(request.id)
        and delays[r] > request.timeout
        and not request.allows_late {
      every time: Int {
        lane.phase_at(time) != :content
          and (lane.phase_at(time) == :error) == (time >= lane.schedule.error_at)
      }
    }
  }
}

// The error shows from the first timeout until every response can be used, and at no other time.
// Only a placeholder that's serving its minimum time can cover it.
pub spec fn error_is_punctual(design: Design, delays: [Ms], lane: Lane) -> Bool {
  every time: Size {
    (lane.phase_at(time) == :error)
      == (has_timed_out(design, delays, lane.block, time)
        and not is_answered(design, delays, lane.block, time)
        and not is_held(design, delays, lane.block, time))
  }
}

// A screen that showed nothing but errors would keep the brief's rules, so the next two rule out
// that harm. A block whose own responses come in time, as do any that those follow, shows no error
// and gets its content, however late the rest of the screen is.
pub spec fn no_false_alarm(design: Design, delays: [Ms], lane: Lane) -> Bool {
  if every r, request in design.requests {
    if lane.block.needs.has(request.id) { due.is_in_time(design.requests, delays, r) }
  } {
    lane.schedule.content_at is not none and every time: Int { lane.phase_at(time) != :error }
  }
}

// Of a block that plays alone: content shows just when all of its responses can be used, unless a
// placeholder's minimum time keeps it back.
pub spec fn no_needless_wait(design: Design, delays: [Ms], lane: Lane) -> Bool {
  every time: Size {
    (lane.phase_at(time) == :content)
      == (is_answered(design, delays, lane.block, time)
        and not is_held(design, delays, lane.block, time))
  }
}

// Whether the blocks at these positions are in one group, or are the same block.
pub spec fn are_joined(blocks: [Block], a: Int, b: Int) -> Bool {
  require 0 <= a < blocks.size and 0 <= b < blocks.size

  every lower in min(a, b) + 1..=max(a, b) { blocks[lower].joins_above }
}

// A block plays alone if it's in no group, or if its wait times out.
pub spec fn plays_alone(design: Design, delays: [Ms], index: Int) -> Bool {
  require 0 <= index < design.blocks.size

  times_out(design, delays, design.blocks[index]) or every other in 0..design.blocks.size {
    other == index or not are_joined(design.blocks, index, other)
  }
}

// Any other block shows its content from the first moment at which its whole group can. Until then
// it's waiting, and shows its placeholder from the usual delay.
pub spec fn waits_for_group(design: Design, delays: [Ms], index: Int, lane: Lane) -> Bool {
  require 0 <= index < design.blocks.size

  lane.schedule.content_at is some(moment)
    and moment >= 0
    and group_can_show(design, delays, index, moment)
    and (every sooner in 0..moment { not group_can_show(design, delays, index, sooner) })
    and every time: Size {
      (lane.phase_at(time) == :placeholder)
        == (lane.block.placeholder is some(chosen) and chosen.delay <= time < moment)
    }
}

// Each block of the group has dropped out by now, or else has its responses and wouldn't be cutting
// a placeholder short.
pub spec fn group_can_show(design: Design, delays: [Ms], index: Int, time: Int) -> Bool {
  require 0 <= index < design.blocks.size

  every other, block in design.blocks {
    if are_joined(design.blocks, index, other) { lets_group_show(design, delays, block, time) }
  }
}

pub spec fn lets_group_show(design: Design, delays: [Ms], block: Block, time: Int) -> Bool {
  has_timed_out(design, delays, block, time)
    or (is_answered(design, delays, block, time)
      and not (block.placeholder is some(it) and it.delay < time < it.delay + it.minimum))
}

// The harm is a group that still comes in one by one. At no moment does one of its blocks show its
// content without another, unless one of the two times out.
pub spec fn groups_come_together(design: Design, delays: [Ms], lanes: [Lane]) -> Bool {
  require lanes.size == design.blocks.size

  every a, one in lanes {
    every b, other in lanes {
      if are_joined(design.blocks, a, b)
          and not times_out(design, delays, one.block)
          and not times_out(design, delays, other.block) {
        every time: Int {
          (one.phase_at(time) == :content) == (other.phase_at(time) == :content)
        }
      }
    }
  }
}

pub spec fn times_out(design: Design, delays: [Ms], block: Block) -> Bool {
  any r, request in design.requests {
    block.needs.has(request.id) and not due.is_in_time(design.requests, delays, r)
  }
}

pub spec fn is_answered(design: Design, delays: [Ms], block: Block, time: Int) -> Bool {
  every r, request in design.requests {
    if block.needs.has(request.id) {
      due.ready_at(design.requests, delays, r) is some(at) and at <= time
    }
  }
}

pub spec fn has_timed_out(design: Design, delays: [Ms], block: Block, time: Int) -> Bool {
  any r, request in design.requests {
    block.needs.has(request.id)
      and due.timeout_at(design.requests, delays, r) is some(at)
      and at <= time
  }
}

spec fn is_waiting(design: Design, delays: [Ms], block: Block, time: Int) -> Bool {
  not is_answered(design, delays, block, time) and not has_timed_out(design, delays, block, time)
}

// Whether a placeholder has appeared, and hasn't yet had its minimum time.
spec fn is_held(design: Design, delays: [Ms], block: Block, time: Int) -> Bool {
  block.placeholder is some(chosen)
    and is_waiting(design, delays, block, chosen.delay)
    and chosen.delay <= time < chosen.delay + chosen.minimum
}
