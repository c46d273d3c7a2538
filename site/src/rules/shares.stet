// Adds up the taps that miss, for a run or for a button.
import ./batch { Trial }
import ./design { max_blocks }

// `part` of `whole` taps.
pub data Share { part: Int, whole: Int }

// In tenths of a percent, with halves rounded up.
pub fn Share.rounded(self) -> Int {
  require 0 <= @part and 0 < @whole
  claim (2 * result - 1) * @whole <= 2000 * @part < (2 * result + 1) * @whole

  (2000 * @part + @whole) / (2 * @whole)
}

// The misses among all the taps of a trial's buttons. It's none if no such button appears.
pub fn of_trial(trial: Trial) -> Share? {
  if trial.tallies.is_empty() { return none }
  Share {
    part: trial.tallies.sum(tally => tally.missed()),
    whole: trial.tallies.sum(tally => tally.tried.size()),
  }
}

// The misses that hit the block at this position, or nothing.
pub data Hit { block: Size?, share: Share }

// How one button fares in the `runs` in which it appears. The commonest hit comes first, and those
// that tie go from the top down, with nothing last.
pub data Summary { runs: Int, missed: Share, hits: List<Hit> }

// `button` is a position among the blocks. This is none if it's tapped in none of the trials.
pub fn of_button(trials: [Trial], button: Size) -> Summary? {
  // Nothing is counted as if it were a block below all the others.
  var counts = List.filled(max_blocks + 1, 0), runs = 0, whole = 0
  for trial in trials {
    tally = trial.tallies.first_where(it => it.button == button) else continue
    runs += 1
    whole += tally.tried.size()
    for miss in tally.misses { counts[miss.hit else max_blocks] += miss.taps.size() }
  }

  if runs == 0 { return none }
  var hits = List<Hit>()
  for position, part in counts {
    block: Size? = if position < max_blocks { position } else { none }
    if part > 0 { hits.push(Hit { block, share: Share { part, whole } }) }
  }

  hits.sort_by(hit => -hit.share.part)
  Summary { runs, missed: Share { part: counts.sum(), whole }, hits }
}
