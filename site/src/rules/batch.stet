// Tries a design under many made-up response times.
import random
import ./design { Design, Id, Ms, Request, round_ms }
import ./findings { Finding, Problem }
import ./misses { Count }
import ./network
import ./promises
import ./replay { Lane }
import ./run { Run }
import ./sight
import ./tap_edits

part proofs/batch

pub const size = 200

// `errors` has the blocks that end in an error.
pub data Trial {
  key number: Int,
  delays: List<Ms>,
  findings: List<Finding>,
  errors: List<Id>,
  counts: List<Count>,
}

pub fn Trial.has(self, problem: Problem) -> Bool { @findings.any(it => it.problem == problem) }

pub fn Trial.has_miss(self) -> Bool { @counts.any(count => count.missed > 0) }

// A seed gives a request the same delays whatever else is edited, so that a fix is judged by the
// very runs that it was meant to mend.
pub fn try_all(screen: Design, seed: Int) -> List<Trial> {
  claim result.size == size
  claim every i, trial in result {
    trial.number == i + 1
      and trial.delays.size == screen.requests.size
      and every r, request in screen.requests { request.fast <= trial.delays[r] <= request.slow }
  }

  claim every trial in result {
    trial.findings == findings.find(replay.play(screen, trial.delays), screen.checks)
  }

  claim every trial in result {
    trial.errors == replay.play(screen, trial.delays).lasting_errors()
  }

  claim every trial in result {
    trial.counts
      == misses.all(replay.play(screen, trial.delays).lanes, screen.checks).map(it => it.count())
  }

  columns = screen.requests.map(request => make_up_delays(request, seed))
  List.filled_by(size, row => {
    delays = columns.map(column => column[row])
    played = replay.play(screen, delays)
    found = findings.find(played, screen.checks)
    counts = misses.all(played.lanes, screen.checks).map(tally => tally.count())
    Trial { number: row + 1, delays, findings: found, errors: played.lasting_errors(), counts }
  })
}

fn make_up_delays(request: Request, seed: Int) -> List<Ms> {
  claim result.size == size
  claim every delay in result { request.fast <= delay <= request.slow }

  var rng = random.stream(seed, request.id), delays = List<Ms>()
  for _ in 0..size {
    // Squaring makes most responses quick and a few slow, as real ones are.
    share = rng.float()
    delay = round_ms(F64(request.fast) + F64(request.slow - request.fast) * share * share)
    delays.push(delay.clamp(request.fast, request.slow))
  }

  delays
}

// Gives the designer's own run these delays, and moves your taps to where they show its problems.
pub fn make_own(edit screen: Design, delays: [Ms]) {
  run = Run(screen, delays)
  for i, delay in delays {
    screen.change_request(screen.requests[i].id, request => request.delay = delay)
  }

  for tally in run.tallies {
    id = screen.blocks[tally.button].id
    time = tally.misses.first()?.earliest else run.first_caught(id) else continue
    screen.change_block(id, block => tap_edits.set_tap(edit block, time))
  }
}

// How many of the trials end in an error.
pub fn count_errors(trials: [Trial]) -> Int { trials.count(trial => not trial.errors.is_empty()) }

// A problem, and how many trials have it.
pub data Cause { key problem: Problem, trials: Int }

// The commonest comes first.
pub fn causes(trials: [Trial]) -> List<Cause> {
  // Each problem has its count, and the last trial that was counted.
  var seen = Map<Problem, (Int, Int)>()
  for i, trial in trials {
    for found in trial.findings {
      edit count = seen.get_or_insert(found.problem, (1, i))
      if count.1 != i { count = (count.0 + 1, i) }
    }
  }

  seen.map((problem, count) => Cause { problem, trials: count.0 }).sorted_by(it => -it.trials)
}

// Makes one change that rules a problem out.
pub fn fix(edit screen: Design, problem: Problem) {
  claim not leaves_open(screen, problem)

  long_enough = screen.checks.blink
  match problem {
    :blink(id) => screen.change_block(id, block => {
      if edit block.placeholder is some(shown) { shown.minimum = long_enough }
    })
    :error_flash(_, id) => screen.change_request(id, request => request.allows_late = false)
    :shift(_, id) => screen.change_block(id, block => block.keeps_space = true)
  }
}

// Whether the design has the setting that lets this problem happen.
pub spec fn leaves_open(screen: Design, problem: Problem) -> Bool {
  match problem {
    :blink(id) => any block in screen.blocks {
      block.id == id and block.placeholder is some(shown) and shown.minimum < screen.checks.blink
    }
    :error_flash(_, id) => any request in screen.requests {
      request.id == id and request.allows_late
    }
    :shift(_, id) => any block in screen.blocks { block.id == id and not block.keeps_space }
  }
}

// Whatever a run finds was left open. So once a problem is fixed, no response times bring it back.
pub proof fn only_open_problems_happen(screen: Design, delays: [Ms]) {
  require delays.size == screen.requests.size
  claim if Run(screen, delays) returns run {
    every found in run.findings { leaves_open(screen, found.problem) }
  }

  if Run(screen, delays) returns run {
    prove every found in run.findings { leaves_open(screen, found.problem) } by {
      if found.problem is :shift(_, _) {
        shift_was_open(screen, run.played.lanes, found)
      } else {
        flicker_was_open(screen, run.played.lanes, found)
      }
    }
  }
}
