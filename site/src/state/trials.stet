// The batch, which is tried again after every edit.
import ../rules/batch { Trial }
import ../rules/clearance
import ./document
import ./playback
import ./runs

var seed = 1

pub live all = batch.try_all(document.committed, @seed)
pub live failing = @all.count(trial => not trial.findings.is_empty())
pub live causes = batch.causes(@all)
pub live ending_in_error = batch.count_errors(@all)
pub live has_too_many_errors = clearance.has_too_many_errors(@all, document.committed.checks)
pub live is_cleared = clearance.is_cleared(@all, document.committed.checks, runs.are_steady)

// Whether the block at this position is tapped in any run of the batch, or on any kiosk.
pub fn has_tapped(button: Size) -> Bool {
  @all.any(trial => trial.counts.any(it => it.button == button))
    or (runs.fast.taps + runs.own.taps + runs.slow.taps).any(tap => tap.button == button)
}

pub fn make_up_more() { @seed += 1 }

// Makes a trial the designer's own run, and plays it.
pub fn replay(trial: Trial) {
  document.change_now(it => batch.make_own(edit it, trial.delays))
  playback.restart()
  Window.scroll_into_view("own")
}
