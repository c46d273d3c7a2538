// Why a replay keeps its promises: each block's wait is as the delays make it due, and its schedule
// follows from the waits of its group.
part of replay

spec fn is_due(design: Design, delays: [Ms], block: Block, wait: Outcome) -> Bool {
  promises.times_out(design, delays, block) == (wait.timeout() is not none)
    and every time in 0..=Int.max_value() {
      promises.is_answered(design, delays, block, time)
          == (wait.ready_at() is some(at) and at <= time)
        and promises.has_timed_out(design, delays, block, time)
          == (wait.timeout() is some(first) and first.at <= time)
    }
}

spec fn keeps_promises(design: Design, delays: [Ms], index: Int, lane: Lane) -> Bool {
  require 0 <= index < design.blocks.size

  promises.error_is_punctual(design, delays, lane)
    and promises.no_false_alarm(design, delays, lane)
    and if promises.plays_alone(design, delays, index) {
      promises.placeholder_shows(design, delays, lane)
        and promises.no_needless_wait(design, delays, lane)
    } else {
      promises.waits_for_group(design, delays, index, lane)
    }
}

proof fn lanes_keep_promises(design: Design, delays: [Ms], waits: [Outcome], lanes: [Lane]) {
  require delays.size == design.requests.size and lanes.size == design.blocks.size == waits.size
  require every i, block in design.blocks { is_due(design, delays, block, waits[i]) }
  require every wait in waits { wait.wait_ends() >= 0 }
  require every i, lane in lanes { is_played(design.blocks, waits, i, lane) }
  claim every i, lane in lanes { keeps_promises(design, delays, i, lane) }
  claim promises.groups_come_together(design, delays, lanes)

  prove every i, lane in lanes { keeps_promises(design, delays, i, lane) } by {
    lane_keeps_promises(design, delays, waits, i, lane)
  }

  prove every a, one in lanes {
    every b, other in lanes {
      if promises.are_joined(design.blocks, a, b)
          and one.wait is :on_time(_)
          and other.wait is :on_time(_) {
        one.schedule.content_at == other.schedule.content_at
      }
    }
  } by {
    if promises.are_joined(design.blocks, a, b) and one.wait is :on_time(_) {
      joined_share_a_moment(design.blocks, waits, a, b, one.schedule.error_at)
    }
  }
}

proof fn lane_keeps_promises(
  design: Design,
  delays: [Ms],
  waits: [Outcome],
  index: Size,
  lane: Lane,
) {
  require delays.size == design.requests.size and index < design.blocks.size == waits.size
  require every i, block in design.blocks { is_due(design, delays, block, waits[i]) }
  require is_played(design.blocks, waits, index, lane) and lane.wait.wait_ends() >= 0
  claim keeps_promises(design, delays, index, lane)

  if promises.plays_alone(design, delays, index) {
    if lane.wait is :on_time(_) { lone_block_is_unchanged(design.blocks, waits, index, lane) }
  } else {
    member_waits(design, delays, waits, index, lane)
  }
}

proof fn member_waits(design: Design, delays: [Ms], waits: [Outcome], index: Size, lane: Lane) {
  require delays.size == design.requests.size and index < design.blocks.size == waits.size
  require every i, block in design.blocks { is_due(design, delays, block, waits[i]) }
  require is_played(design.blocks, waits, index, lane) and lane.wait is :on_time(_)
  claim promises.waits_for_group(design, delays, index, lane)
}

proof fn lone_block_is_unchanged(blocks: [Block], waits: [Outcome], index: Size, lane: Lane) {
  require index < blocks.size == waits.size and is_played(blocks, waits, index, lane)
  require lane.wait is :on_time(at) and at >= 0
  require every other in 0..blocks.size {
    other == index or not promises.are_joined(blocks, index, other)
  }

  claim lane.schedule == Schedule(lane.block.placeholder, lane.wait)

  prove groups.are_ready(blocks, waits, index, Schedule(lane.block.placeholder, lane.wait).error_at)
}

proof fn joined_share_a_moment(blocks: [Block], waits: [Outcome], a: Size, b: Size, at: Int) {
  require a < blocks.size and b < blocks.size == waits.size and promises.are_joined(blocks, a, b)
  require groups.is_moment(blocks, waits, a, at)
  claim groups.is_moment(blocks, waits, b, at)

  // The two are joined to just the same blocks.
  prove every other in 0..blocks.size {
    promises.are_joined(blocks, a, other) == promises.are_joined(blocks, b, other)
  }
}
