// Plays a design once, under one set of response times.
import ./design { Block, Design, Id, Ms }
import ./groups
import ./network { Exchange }
import ./outcome { Outcome }
import ./promises
import ./schedule { Phase, Schedule }

part proofs/replay

// One block's part in a replay. `wait` is for its own responses, whatever its group does.
pub type Lane {
  pub readonly block: Block,
  pub readonly wait: Outcome,
  pub readonly schedule: Schedule,
}
  // An error always has a timeout to blame, and only a response can replace it.
  claim (@wait is :failed(_)) == (@schedule.content_at is none)
  claim @wait.timeout() is not none or @schedule.content_at == @schedule.error_at

pub fn Lane.phase_at(self, time: Int) -> Phase { @schedule.phase_at(time) }

// If its group holds its content back, when that would have come alone, and when it does.
pub fn Lane.held_back(self) -> (Int, Int)? {
  (alone, joined) = (try Schedule(@block.placeholder, @wait).content_at, try @schedule.content_at)
  if alone < joined { (alone, joined) } else { none }
}

// These are in the order of the design's requests and blocks.
pub data Replay { exchanges: List<Exchange>, lanes: List<Lane> }

// `delays` has a response time for each request.
pub fn play(design: Design, delays: [Ms]) -> Replay {
  require delays.size == design.requests.size
  claim result.exchanges.size == delays.size
  claim result.lanes.map(lane => lane.block) == design.blocks
  claim promises.sent_when_due(design, delays, result)
  claim every r, request in design.requests {
    promises.waits_its_turn(request, result.exchanges[r], result.exchanges[..r])
  }

  claim every lane in result.lanes { promises.content_waits(design, delays, result, lane) }
  claim every lane in result.lanes { promises.placeholder_stays(lane) }
  claim every lane in result.lanes { promises.error_stays(design, delays, lane) }
  claim every lane in result.lanes { promises.error_is_punctual(design, delays, lane) }
  claim every lane in result.lanes { promises.no_false_alarm(design, delays, lane) }
  claim every i, lane in result.lanes {
    if promises.plays_alone(design, delays, i) {
      promises.placeholder_shows(design, delays, lane)
        and promises.no_needless_wait(design, delays, lane)
    } else {
      promises.waits_for_group(design, delays, i, lane)
    }
  }

  claim promises.groups_come_together(design, delays, result.lanes)
  claim every lane in result.lanes { network.names_allowed_request(lane.wait, design.requests) }

  // This lets ranges.stet compare the replays of two designs.
  claim every i, lane in result.lanes {
    is_played(design.blocks, result.lanes.map(it => it.wait), i, lane)
      and lane.wait == network.wait_for(lane.block.needs, result.exchanges)
  }

  exchanges = network.exchange_all(design.requests, delays)
  waits = design.blocks.map(block => network.wait_for(block.needs, exchanges))
  prove every i, block in design.blocks { is_due(design, delays, block, waits[i]) }
  prove every done in exchanges { done.outcome.wait_ends() >= 0 }
  prove every wait in waits { wait.wait_ends() >= 0 }
  prove every wait in waits { network.names_allowed_request(wait, design.requests) }
  lanes = play_blocks(design.blocks, waits)
  prove every lane in lanes { lane.wait == network.wait_for(lane.block.needs, exchanges) }
  prove every lane in lanes {
    if lane.schedule.content_at is some(at) { lane.wait.ready_at() is some(ready) and ready <= at }
  }

  prove lanes.map(lane => lane.wait) == waits
  proof lanes_keep_promises(design, delays, waits, lanes)
  Replay { exchanges, lanes }
}

fn play_blocks(blocks: [Block], waits: [Outcome]) -> List<Lane> {
  require blocks.size == waits.size
  claim result.size == blocks.size
  claim every i, lane in result { is_played(blocks, waits, i, lane) }

  var lanes = List<Lane>(), moment = 0
  for i, block in blocks {
    invariant lanes.size == i and every k, lane in lanes { is_played(blocks, waits, k, lane) }
    invariant if i > 0 { groups.is_moment(blocks, waits, i - 1, moment) }

    if i == 0 or not block.joins_above { moment = groups.band_at(blocks, i).moment(blocks, waits) }

    // A block whose wait times out drops out of its group.
    wait = waits[i]
    schedule =
      Schedule(block.placeholder, if wait is :on_time(_) { :on_time(moment) } else { wait })
    lanes.push(Lane { block, wait, schedule })
  }

  lanes
}

// Whether this is the lane of the block at `index`, given how each block's own wait turns out.
pub spec fn is_played(blocks: [Block], waits: [Outcome], index: Int, lane: Lane) -> Bool {
  require 0 <= index < blocks.size == waits.size

  lane.block == blocks[index]
    and lane.wait == waits[index]
    and if lane.wait is :on_time(_) {
      lane.schedule.content_at is some(moment)
        and groups.is_moment(blocks, waits, index, moment)
        and lane.schedule.placeholder_at == min(moment, lane.block.placeholder?.delay else moment)
    } else {
      lane.schedule == Schedule(lane.block.placeholder, lane.wait)
    }
}

// The moment after which nothing on the screen changes.
pub fn Replay.settles_at(self) -> Int {
  @lanes.map(lane => lane.schedule.content_at else lane.schedule.error_at).max() else 0
}

// The blocks that end in an error, from the top down.
pub fn Replay.lasting_errors(self) -> List<Id> {
  claim result
    == @lanes.filter(lane => lane.phase_at(@settles_at()) == :error).map(lane => lane.block.id)

  @lanes.filter(lane => lane.wait is :failed(_)).map(lane => lane.block.id)
}
