// Each problem that the batch found, with a button that fixes it.
import widgets/toasts
import ../marks { ProblemIcon }
import ../rules/batch
import ../rules/findings { Problem }
import ../state/document
import ../state/trials
import ../words

fn fix_label(problem: Problem) -> Text {
  match problem {
    :blink(_) => "Hold {words.ms(document.committed.checks.blink)}"
    :error_flash(_, _) => "Keep error"
    :shift(_, _) => "Keep space"
  }
}

fn fix_effect(problem: Problem) -> Text {
  design = document.committed
  match problem {
    :blink(id) => "The placeholder of {design.block_name(id)} will stay at least {words.ms(design.checks.blink)}."
    :error_flash(_, id) => "A late response to {design.request_name(id)} will be ignored."
    :shift(_, id) => "{design.block_name(id)} will keep its space while it waits."
  }
}

fn fix(problem: Problem) {
  toasts.show(fix_effect(problem), kind: :success)
  document.change_now(it => batch.fix(edit it, problem))
}

pub view Causes(only: Problem?, on.choose: Problem?) {
  <ul class="causes" aria-label="Problems">
    for cause in trials.causes {
      (problem, title) = (cause.problem, words.cause(document.committed, cause.problem))
      <li class.shift={problem.is_shift()}>
        <button
          class="plain cause"
          aria-pressed={only == problem}
          on.click={on.choose(if only == problem { none } else { problem })}
        >
          <ProblemIcon problem={problem}/>
          <span>"{title} " <small>{cause.trials.with_noun("run", "runs")}</small></span>
        </button>
        <button
          class="small fix"
          aria-label="{fix_label(problem)}: {title}"
          data-tip={fix_effect(problem)}
          on.click={fix(problem)}
        >
          {fix_label(problem)}
        </button>
      </li>
    }
  </ul>
}
