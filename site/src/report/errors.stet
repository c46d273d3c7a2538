// How many of the batch's runs end in an error, in all and for each block.
import ../state/document
import ../state/trials

pub view Errors() {
  <div class="errors">
    <p>
      <i class="error-mark"></i>
      <b>
        match trials.ending_in_error {
          0 => "No run ends in an error"
          1 => "1 run ends in an error"
          else => "{trials.ending_in_error} runs end in an error"
        }
      </b>
    </p>
    if trials.ending_in_error > 0 {
      <ul aria-label="Blocks that end in an error">
        for block in document.saved.blocks {
          count = trials.all.count(trial => trial.errors.has(block.id))
          if count > 0 { <li>"{block.name}: {count.with_noun("run", "runs")}"</li> }
        }
      </ul>
    }
  </div>
}
