// Why a steady run is never missed, and why a wider range finds all that a narrower one does.
part of ranges

proof fn still_buttons_are_hit(lanes: [Lane], checks: Checks, tallies: [Tally]) {
  require sight.has_every_shift(lanes, checks, [])
  require every tally in tallies { sight.is_true_tally(lanes, checks, tally) }
  require every button, lane in lanes {
    if sight.is_tapped(lane) {
      any tally in tallies { tally.button == button }
    }
  }

  claim all_taps_land(lanes, checks)

  prove every button, lane in lanes {
    every after: Ms {
      if sight.is_tried(lane, after) { sight.lands_on(lanes, checks, button, after, button) }
    }
  } by {
    if sight.is_tried(lane, after) { still_button_is_hit(lanes, checks, button, after) }
  }
}

proof fn still_button_is_hit(lanes: [Lane], checks: Checks, button: Size, after: Ms) {
  require button < lanes.size and sight.is_tried(lanes[button], after)
  require sight.has_every_shift(lanes, checks, [])
  require (lanes[button].schedule.content_at else 0) + after <= Int.max_value()
  claim sight.lands_on(lanes, checks, button, after, button)

  spec at = (lanes[button].schedule.content_at else 0) + after
  spec aimed_at = at - min(after, checks.aim)

  run.holds_still(lanes, button, aimed_at, at)
}

spec fn are_alike(narrow: [Lane], wide: [Lane]) -> Bool {
  narrow.size == wide.size and every i, lane in narrow {
    widens(lane.block, wide[i].block)
      and lane.wait == wide[i].wait
      and lane.schedule == wide[i].schedule
  }
}

proof fn plays_alike(narrow: Design, wide: Design, delays: [Ms]) {
  require is_widening(narrow, wide) and delays.size == narrow.requests.size
  claim if replay.play(narrow, delays) returns before and replay.play(wide, delays) returns after {
    are_alike(before.lanes, after.lanes)
  }

  if replay.play(narrow, delays) returns before and replay.play(wide, delays) returns after {
    spec waits = before.lanes.map(lane => lane.wait)
    prove before.exchanges == after.exchanges
    prove waits == after.lanes.map(lane => lane.wait)
    prove every i, lane in before.lanes {
      lane.wait == after.lanes[i].wait and lane.schedule == after.lanes[i].schedule
    } by {
      lane_is_alike(narrow.blocks, wide.blocks, waits, i, lane, after.lanes[i])
    }
  }
}

proof fn lane_is_alike(
  narrow: [Block],
  wide: [Block],
  waits: [Outcome],
  index: Size,
  before: Lane,
  after: Lane,
) {
  require index < waits.size and narrow.size == wide.size == waits.size
  require every i, block in narrow { widens(block, wide[i]) }
  require replay.is_played(narrow, waits, index, before)
    and replay.is_played(wide, waits, index, after)
  claim before.wait == after.wait and before.schedule == after.schedule
}

proof fn findings_stay(
  narrow: [Lane],
  wide: [Lane],
  checks: Checks,
  before: [Finding],
  after: [Finding],
) {
  require are_alike(narrow, wide)
  require sight.is_true_report(narrow, checks, before) and sight.is_true_report(wide, checks, after)
  claim hides_nothing(before, after)

  prove every old_one in before {
    any new_one in after {
      new_one.problem == old_one.problem and new_one.from == old_one.from
    }
  } by {
    if old_one.problem is :shift(_, _) {
      shift_stays(narrow, wide, checks, old_one, after)
    } else {
      flicker_stays(narrow, wide, checks, old_one, after)
    }
  }
}

proof fn flicker_stays(
  narrow: [Lane],
  wide: [Lane],
  checks: Checks,
  found: Finding,
  after: [Finding],
) {
  require are_alike(narrow, wide) and sight.is_true_flicker(narrow, checks, found)
  require sight.has_every_flicker(wide, :placeholder, checks, after)
  require sight.has_every_flicker(wide, :error, checks, after)
  claim any it in after { it.problem == found.problem and it.from == found.from }

  prove sight.is_true_flicker(wide, checks, found)
}

proof fn shift_stays(
  narrow: [Lane],
  wide: [Lane],
  checks: Checks,
  found: Finding,
  after: [Finding],
) {
  require are_alike(narrow, wide) and sight.is_true_shift(narrow, checks, found)
  require sight.has_every_shift(wide, checks, after)
  claim any it in after { it.problem == found.problem and it.from == found.from }

  prove every button, lane in narrow {
    if sight.is_move(narrow, button, found) and sight.is_just_before_tap(lane, checks, found.from) {
      any it in after { it.problem == found.problem and it.from == found.from }
    }
  } by {
    if sight.is_move(narrow, button, found) and sight.is_just_before_tap(lane, checks, found.from) {
      moves_alike(narrow, wide, button, found)
      prove sight.is_just_before_tap(wide[button], checks, found.from)
      prove any it in after { it.from == found.from and sight.is_move(wide, button, it) }
    }
  }
}

proof fn moves_alike(narrow: [Lane], wide: [Lane], button: Size, found: Finding) {
  require are_alike(narrow, wide) and button < narrow.size and sight.is_move(narrow, button, found)
  claim sight.is_move(wide, button, found)

  prove every i in 0..narrow.size { sight.push(narrow[i], found) == sight.push(wide[i], found) }

  // The button is in the same place just before the move, and just after it.
  tops_agree(narrow, wide, button, found.from - 1)
  tops_agree(narrow, wide, button, found.from)
  prove every pusher in 0..button {
    sight.is_blamed(narrow, button, pusher, found) == sight.is_blamed(wide, button, pusher, found)
  }
}

proof fn tops_agree(narrow: [Lane], wide: [Lane], index: Size, time: Int) {
  require are_alike(narrow, wide)
    and index < narrow.size
    and Int.min_value() <= time <= Int.max_value()
  claim sight.top(narrow, index, time) == sight.top(wide, index, time)
  decreases index

  if index > 0 { tops_agree(narrow, wide, index - 1, time) }
}

proof fn trial_is_no_better(narrow: Design, wide: Design, delays: [Ms]) {
  require is_widening(narrow, wide) and delays.size == narrow.requests.size
  claim if replay.play(narrow, delays) returns before and replay.play(wide, delays) returns after {
    before.lasting_errors() == after.lasting_errors()
  }

  claim if replay.play(narrow, delays) returns before
      and replay.play(wide, delays) returns after
      and findings.find(before, narrow.checks) returns few
      and findings.find(after, wide.checks) returns many {
    few.is_empty() or not many.is_empty()
  }

  if replay.play(narrow, delays) returns before and replay.play(wide, delays) returns after {
    plays_alike(narrow, wide, delays)
    fail_alike(before.lanes, after.lanes)
    if findings.find(before, narrow.checks) returns few
        and findings.find(after, wide.checks) returns many {
      findings_stay(before.lanes, after.lanes, narrow.checks, few, many)
    }
  }
}

proof fn fail_alike(narrow: [Lane], wide: [Lane]) {
  require are_alike(narrow, wide)
  claim narrow.filter(lane => lane.wait is :failed(_)).map(lane => lane.block.id)
    == wide.filter(lane => lane.wait is :failed(_)).map(lane => lane.block.id)
  decreases narrow.size

  if narrow.size > 0 { fail_alike(narrow[..narrow.size - 1], wide[..wide.size - 1]) }
}
