// Adds up the taps that miss, for a run or for a button.
import ./batch { Trial }
import ./design { max_blocks }

// `part` of `whole` taps.
pub data Share { part: Int, whole: Int }

// In tenths of a percent, with halves rounded up.
pub fn Share.rounded(self) -> Int {
  require 0 <= @part and 0 < @whole
  claim (2 * result - 1) * @whole <= 2000 * @part < (2 * result + 1) * @whole

  (2000 * @part + @whole) / (2 * @whole)
}

// The misses among all the taps of a trial's buttons. It's none if no such button appears.
pub fn of_trial(trial: Trial) -> Share? {
  if trial.counts.is_empty() { return none }
  Share {
    part: trial.counts.sum(count => count.missed),
    whole: trial.counts.sum(count => count.taps),
  }
}

// The misses that hit the block at this position, or nothing.
pub data Hit { block: Size?, share: Share }

// How one button fares in the `runs` in which it appears. The commonest hit comes first, and those
// that tie go from the top down, with nothing last.
pub data Summary { runs: Int, missed: Share, hits: List<Hit> }

// `button` is a position among the blocks. This is none if it's tapped in none of the trials.
pub fn of_button(trials: [Trial], button: Size) -> Summary? {
  var on_block = List.filled(max_blocks, 0), on_nothing = 0, runs = 0, whole = 0
  for trial in trials {
    count = trial.counts.first_where(it => it.button == button) else continue
    runs += 1
    whole += count.taps
    for position, taps in count.on_block { on_block[position] += taps }
    on_nothing += count.on_nothing
  }

  if runs == 0 { return none }
  var hits = List<Hit>()
  for block, part in on_block { hits.push(Hit { block, share: Share { part, whole } }) }
  hits.push(Hit { block: none, share: Share { part: on_nothing, whole } })
  hits.retain(hit => hit.share.part > 0)
  hits.sort_by(hit => -hit.share.part)
  Summary { runs, missed: Share { part: on_block.sum() + on_nothing, whole }, hits }
}
