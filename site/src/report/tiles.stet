// A tile for each run of the batch, and a key that counts them.
import ../rules/batch { Trial }
import ../state/runs
import ../state/trials

const columns = 25

table Verdict | label: Str {
  steady      | "steady"
  flicker     | "only flicker"
  shift       | "only move a button"
  miss        | "have a miss"
}

fn verdict_of(trial: Trial) -> Verdict {
  if trial.has_miss() { return :miss }
  if trial.findings.is_empty() { return :steady }
  if trial.findings.any(found => found.problem.is_shift()) { :shift } else { :flicker }
}

pub view Tiles() {
  // Tab stops at just this run's tile, and the arrows go on from there.
  var tab_stop = 1

  fn move_focus(key: KeyEvent) {
    number = match key.key {
      "ArrowLeft" => @tab_stop - 1
      "ArrowRight" => @tab_stop + 1
      "ArrowUp" => @tab_stop - columns
      "ArrowDown" => @tab_stop + columns
      "Home" => 1
      "End" => batch.size
      else => return
    }

    key.prevent_default()
    if 1 <= number <= batch.size { Window.focus("tile-{number}") }
  }

  <div
    class="tiles"
    role="toolbar"
    aria-label="Runs"
    style.--columns={columns}
    on.keydown={move_focus(event)}
  >
    for trial in trials.all {
      ending = if trial.errors.is_empty() { "" } else { ", and ends in an error" }
      <button
        class="plain"
        id="tile-{trial.number}"
        tabindex={if trial.number == @tab_stop { 0 } else { -1 }}
        aria-label="Run {trial.number}: {verdict_of(trial).name}{ending}"
        data-verdict={verdict_of(trial)}
        data-tip="Replay run {trial.number}"
        class.error-mark={not trial.errors.is_empty()}
        class.current={trial.delays == runs.own.delays}
        on.focus={@tab_stop = trial.number}
        on.click={trials.replay(trial)}
      ></button>
    }
  </div>
  <ul class="key">
    for verdict in Verdict.all {
      <li>
        <i data-verdict={verdict}></i>
        "{trials.all.count(trial => verdict_of(trial) == verdict)} {verdict.label}"
      </li>
    }
  </ul>
}
