// What the batch found: a tile for each run, the problems, and the runs that have them.
import icons { Icon }
import ../rules/batch
import ../rules/findings { Problem }
import ../state/document
import ../state/runs
import ../state/trials
import ./causes { Causes }
import ./errors { Errors }
import ./failures { Failures }
import ./limits { Limits }
import ./miss_shares { MissShares }
import ./offers { Offers }
import ./tiles { Tiles }

pub view Report() {
  var chosen: Problem? = none

  // A problem that has been fixed no longer narrows the list.
  live only = if trials.causes.any(cause => @chosen == cause.problem) { @chosen } else { none }

  <section class="report" aria-label="Batch" tabindex="-1">
    <Score/>
    <Tiles/>
    <MissShares/>
    <Errors/>
    if trials.failing > 0 {
      <Causes only={@only} on.choose={@chosen = value}/>
      <Failures key={@only} only={@only}/>
    } else if trials.is_cleared {
      <p class="clearance">
        <Icon name={icons.plane_takeoff}/>
        <b>"Cleared for takeoff"</b>
        "Nothing blinked in this batch, and no button moved before a tap. Try a new one to be surer."
      </p>
      <Offers/>
    } else {
      <p class="clearance not-yet">
        <Icon name={icons.triangle_alert}/>
        <b>"Not cleared yet"</b>
        if trials.has_too_many_errors {
          <span>
            "More runs end in an error than the limit of {document.committed.checks.error_percent}% allows. Try longer timeouts, or let late responses replace their errors."
          </span>
        }
        if not runs.are_steady {
          <span>
            "One of the kiosks shows a problem that this batch missed. A batch is only a sample, between each request's fastest and slowest times."
          </span>
        }
      </p>
    }
  </section>
}

view Score() {
  <header class="row">
    <h2 aria-live="polite">
      match trials.failing {
        0 => "All {batch.size} runs are steady"
        1 => "1 of {batch.size} runs goes wrong"
        else => "{trials.failing} of {batch.size} runs go wrong"
      }
    </h2>
    <button
      class="ghost icon end"
      aria-label="New batch"
      data-tip="Make up new delays"
      on.click={trials.make_up_more()}
    >
      <Icon name={icons.dices}/>
    </button>
    <Limits/>
  </header>
}
