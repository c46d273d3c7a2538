// Decides whether a screen gets the all-clear.
import ./batch { Trial }
import ./design { Checks, Design, Ms }
import ./due
import ./replay

part proofs/clearance

pub fn has_too_many_errors(trials: [Trial], checks: Checks) -> Bool {
  batch.count_errors(trials) * 100 > checks.error_percent * trials.size
}

pub fn is_cleared(trials: [Trial], checks: Checks, kiosks_are_steady: Bool) -> Bool {
  claim result
    == (kiosks_are_steady
      and trials.all(trial => trial.findings.is_empty())
      and trials.count(trial => trial.errors.size > 0) * 100 <= checks.error_percent * trials.size)

  if not kiosks_are_steady or has_too_many_errors(trials, checks) { return false }
  trials.all(trial => trial.findings.is_empty())
}

// Whether some block waits for a response that can never be used.
spec fn strands_a_block(screen: Design, delays: [Ms]) -> Bool {
  delays.size == screen.requests.size and any block in screen.blocks {
    any r, request in screen.requests {
      block.needs.has(request.id) and due.ready_at(screen.requests, delays, r) is none
    }
  }
}

// The harm is to clear a screen that too many passengers never get the whole of. This counts them
// from the design and the delays alone. Each percent is two of the batch's runs.
pub proof fn few_are_stranded(screen: Design, seed: Int, kiosks_are_steady: Bool) {
  claim if batch.try_all(screen, seed) returns trials
      and is_cleared(trials, screen.checks, kiosks_are_steady) {
    trials.count(trial => strands_a_block(screen, trial.delays)) <= 2 * screen.checks.error_percent
  }

  if batch.try_all(screen, seed) returns trials {
    prove every trial in trials {
      if strands_a_block(screen, trial.delays) { trial.errors.size > 0 }
    } by {
      stranded_ends_in_error(screen, trial.delays)
    }
  }
}
