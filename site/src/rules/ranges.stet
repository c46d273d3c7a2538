// What must hold of ranges, whatever the design and the delays.
import ./batch { Trial }
import ./clearance
import ./design { Block, Checks, Design, Ms }
import ./findings { Finding }
import ./misses { Tally }
import ./outcome { Outcome }
import ./replay { Lane }
import ./run { Run }
import ./sight

part proofs/ranges

// Your tap and every other in a range lands on its button, if the button appears.
spec fn all_taps_land(lanes: [Lane], checks: Checks) -> Bool {
  every button, lane in lanes {
    every after: Ms {
      if sight.is_tried(lane, after) { sight.lands_on(lanes, checks, button, after, button) }
    }
  }
}

// The harm is a passenger who misses in a run that's called steady, be it on a kiosk or in a batch.
pub proof fn steady_runs_are_never_missed(screen: Design, delays: [Ms]) {
  require delays.size == screen.requests.size
  claim if Run(screen, delays) returns run and run.findings.is_empty() {
    all_taps_land(run.played.lanes, screen.checks)
  }

  if Run(screen, delays) returns run and run.findings.is_empty() {
    still_buttons_are_hit(run.played.lanes, screen.checks, run.tallies)
  }
}

pub proof fn steady_trials_are_never_missed(screen: Design, seed: Int) {
  claim if batch.try_all(screen, seed) returns trials {
    every trial in trials {
      if trial.findings.is_empty() {
        all_taps_land(replay.play(screen, trial.delays).lanes, screen.checks)
      }
    }
  }

  if batch.try_all(screen, seed) returns trials {
    prove every trial in trials {
      if trial.findings.is_empty() {
        all_taps_land(replay.play(screen, trial.delays).lanes, screen.checks)
      }
    } by {
      lanes = replay.play(screen, trial.delays).lanes
      if trial.findings.is_empty() {
        still_buttons_are_hit(lanes, screen.checks, misses.all(lanes, screen.checks))
      }
    }
  }
}

// They differ only in that a range has been turned on or widened. Your tap may be anywhere in it.
spec fn widens(narrow: Block, wide: Block) -> Bool {
  (narrow.id, narrow.height, narrow.needs, narrow.placeholder, narrow.keeps_space)
      == (wide.id, wide.height, wide.needs, wide.placeholder, wide.keeps_space)
    and narrow.joins_above == wide.joins_above
    and (narrow.tap_after is none) == (wide.tap_after is none)
    and every after: Int {
      if tries(narrow, after) { tries(wide, after) }
    }
}

spec fn tries(block: Block, after: Int) -> Bool {
  (block.tap_after is some(yours) and after == yours)
    or (block.tap_range is some(range) and range.earliest <= after <= range.latest)
}

spec fn is_widening(narrow: Design, wide: Design) -> Bool {
  narrow.requests == wide.requests
    and narrow.checks == wide.checks
    and narrow.blocks.size == wide.blocks.size
    and every i, block in narrow.blocks { widens(block, wide.blocks[i]) }
}

// Each problem is still there, at the same moment.
spec fn hides_nothing(before: [Finding], after: [Finding]) -> Bool {
  every old_one in before {
    any new_one in after {
      new_one.problem == old_one.problem and new_one.from == old_one.from
    }
  }
}

pub proof fn widening_hides_no_problem(narrow: Design, wide: Design, delays: [Ms]) {
  require is_widening(narrow, wide) and delays.size == narrow.requests.size
  claim if Run(narrow, delays) returns before and Run(wide, delays) returns after {
    hides_nothing(before.findings, after.findings)
  }

  if Run(narrow, delays) returns before and Run(wide, delays) returns after {
    plays_alike(narrow, wide, delays)
    findings_stay(
      before.played.lanes, after.played.lanes, narrow.checks, before.findings, after.findings,
    )
  }
}

// The kiosks are runs too, so by the claim above they're no steadier with the wider range.
pub proof fn widening_clears_no_screen(
  narrow: Design,
  wide: Design,
  seed: Int,
  kiosks_are_steady: Bool,
) {
  require is_widening(narrow, wide)
  claim if batch.try_all(narrow, seed) returns before
      and batch.try_all(wide, seed) returns after
      and clearance.is_cleared(after, wide.checks, kiosks_are_steady) {
    clearance.is_cleared(before, narrow.checks, kiosks_are_steady)
  }

  if batch.try_all(narrow, seed) returns before and batch.try_all(wide, seed) returns after {
    prove every i in 0..batch.size {
      (before[i].findings.is_empty() or not after[i].findings.is_empty())
        and before[i].errors == after[i].errors
    } by {
      trial_is_no_better(narrow, wide, before[i].delays)
    }
  }
}

// Without a range, a move counts just when it comes between your aim and your tap.
pub proof fn only_your_tap_counts_without_a_range(lane: Lane, checks: Checks, found: Finding) {
  require lane.block.tap_range is none

  spec tap_at = (lane.schedule.content_at else 0) + (lane.block.tap_after else 0)
  claim sight.is_just_before_tap(lane, checks, found.from)
    == (sight.is_tapped(lane)
      and (lane.schedule.content_at else 0) < found.from
      and 0 <= tap_at - found.from < checks.aim)
  claim if sight.is_just_before_tap(lane, checks, found.from)
      and sight.names_its_taps(lane, checks, found) {
    found.until == tap_at and found.caught is none
  }

  prove sight.is_tapped(lane) == sight.is_tried(lane, lane.block.tap_after else 0)
}
