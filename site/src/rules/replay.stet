// Plays a design once, under one set of response times.
import ./design { Block, Design, Id, Ms }
import ./groups
import ./network { Exchange }
import ./outcome { Outcome }
import ./promises
import ./schedule { Phase, Schedule }

// One block's part in a replay. `wait` is for its own responses, whatever its group does.
pub type Lane {
  pub readonly block: Block,
  pub readonly wait: Outcome,
  pub readonly schedule: Schedule,
}
  // An error always has a timeout to blame, and only a response can replace it.
  claim (@wait is :failed(_)) == (@schedule.content_at is none)
  claim @wait.timeout() is not none or @schedule.content_at == @schedule.error_at

pub fn Lane.phase_at(self, time: Int) -> Phase { @schedule.phase_at(time) }

// If its group holds its content back, when that would have come alone, and when it does.
pub fn Lane.held_back(self) -> (Int, Int)? {
  (alone, joined) = (try Schedule(@block.placeholder, @wait).content_at, try @schedule.content_at)
  if alone < joined { (alone, joined) } else { none }
}

// These are in the order of the design's requests and blocks.
pub data Replay { exchanges: List<Exchange>, lanes: List<Lane> }

// `delays` has a response time for each request.
pub fn play(design: Design, delays: [Ms]) -> Replay {
  require delays.size == design.requests.size
  claim result.exchanges.size == delays.size
  claim result.lanes.map(lane => lane.block) == design.blocks
  claim promises.sent_when_due(design, delays, result)
  claim every r, request in design.requests {
    promises.waits_its_turn(request, result.exchanges[r], result.exchanges[..r])
  }

  claim every lane in result.lanes { promises.content_waits(design, delays, result, lane) }
  claim every lane in result.lanes { promises.placeholder_stays(lane) }
  claim every lane in result.lanes { promises.placeholder_shows(design, delays, lane) }
  claim every lane in result.lanes { promises.error_stays(design, delays, lane) }
  claim every lane in result.lanes { promises.error_is_punctual(design, delays, lane) }
  claim every lane in result.lanes { promises.no_false_alarm(design, delays, lane) }
  claim every lane in result.lanes { promises.no_needless_wait(design, delays, lane) }
  claim every lane in result.lanes { network.names_allowed_request(lane.wait, design.requests) }

  exchanges = network.exchange_all(design.requests, delays)
  waits = design.blocks.map(block => network.wait_for(block.needs, exchanges))
  Replay { exchanges, lanes: play_blocks(design.blocks, waits) }
}

fn play_blocks(blocks: [Block], waits: [Outcome]) -> List<Lane> {
  require blocks.size == waits.size

  var lanes = List<Lane>(), moment = 0
  for i, block in blocks {
    if i == 0 or not block.joins_above { moment = groups.band_at(blocks, i).moment(blocks, waits) }

    // A block whose wait times out drops out of its group.
    wait = waits[i]
    schedule =
      Schedule(block.placeholder, if wait is :on_time(_) { :on_time(moment) } else { wait })
    lanes.push(Lane { block, wait, schedule })
  }

  lanes
}

// The moment after which nothing on the screen changes.
pub fn Replay.settles_at(self) -> Int {
  @lanes.map(lane => lane.schedule.content_at else lane.schedule.error_at).max() else 0
}

// The blocks that end in an error, from the top down.
pub fn Replay.lasting_errors(self) -> List<Id> {
  claim result
    == @lanes.filter(lane => lane.phase_at(@settles_at()) == :error).map(lane => lane.block.id)

  @lanes.filter(lane => lane.wait is :failed(_)).map(lane => lane.block.id)
}
