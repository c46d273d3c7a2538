// How many of the batch's runs end in an error, in all and for each block.
import ../rules/batch
import ../state/document
import ../state/trials

pub view Errors() {
  live percent = F64(trials.ending_in_error * 100) / F64(batch.size)
  live side = if trials.has_too_many_errors { "over" } else { "within" }

  <div class="errors" class.over={trials.has_too_many_errors}>
    <p>
      <i class="error-mark"></i>
      <b>
        match trials.ending_in_error {
          0 => "No run ends in an error"
          1 => "1 run ends in an error"
          else => "{trials.ending_in_error} runs end in an error"
        }
      </b>
      " "
      <small>"{@percent}%, {@side} the {document.committed.checks.error_percent}% limit"</small>
    </p>
    if trials.ending_in_error > 0 {
      <ul aria-label="Blocks that end in an error">
        for block in document.committed.blocks {
          count = trials.all.count(trial => trial.errors.has(block.id))
          if count > 0 { <li>"{block.name}: {count.with_noun("run", "runs")}"</li> }
        }
      </ul>
    }
  </div>
}
