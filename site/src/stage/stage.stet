// The designer's own run, between a fast one and a slow one.
import icons { Icon }
import ../folding
import ../marks { ProblemIcon }
import ../rules/run { Run }
import ../state/document
import ../state/playback
import ../state/runs
import ../words
import ./kiosk { Kiosk }

pub view Stage() {
  <section class="stage dark" aria-label="Replays">
    <div
      class="versions"
      class.varied={document.committed.blocks.any(it => it.tap_range is not none)}
    >
      <Version id="fast" title="Fast" run={runs.fast}/>
      <Version id="own" title="Your run" run={runs.own}/>
      <Version id="slow" title="Slow" run={runs.slow}/>
    </div>
  </section>
}

view Version(id: HtmlName, title: Str, run: Run) {
  var is_unfolded = false

  <div class="version" id={id}>
    <h2>"{title} " <small>"settles at {words.ms(run.played.settles_at())}"</small></h2>
    <Kiosk run={run} time={playback.time} shows_selection={id == "own"}/>
    <div class="verdict">
      errors = run.played.lasting_errors()
      if not errors.is_empty() {
        <p class="errors">
          <Icon name={icons.circle_x}/>{words.lasting_errors(document.design, errors)}
        </p>
      }
      <ul>
        for i, found in folding.shown(run.findings, @is_unfolded) key i {
          <li class.shift={found.problem.is_shift()}>
            <button class="plain" on.click={playback.seek(found.moment())}>
              <ProblemIcon problem={found.problem}/>
              {words.finding(document.design, found)}
            </button>
          </li>
        }
        if run.findings.is_empty() { <li class="steady"><Icon name={icons.check}/>"Steady"</li> }
      </ul>
      <folding.Unfold findings={run.findings} is_unfolded={edit @is_unfolded}/>
    </div>
  </div>
}
