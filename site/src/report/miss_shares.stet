// The share of each button's taps that miss in the batch, and what they hit instead.
import icons { Icon }
import ../rules/batch
import ../rules/shares { Summary }
import ../state/document
import ../state/trials
import ../words

pub view MissShares() {
  <div class="misses">
    for position, block in document.committed.blocks if block.tap_after is not none {
      <div class="tally" data-button={block.id}>
        <Icon name={icons.pointer}/>
        if shares.of_button(trials.all, position) is some(summary) {
          <Split name={block.name} summary={summary}/>
        } else {
          <p>
            <b>"{block.name} never appears"</b>" "<small>"in any run, so it has no taps"</small>
          </p>
        }
      </div>
    }
  </div>
}

view Split(name: Str, summary: Summary) {
  <p>
    <b class.bad={summary.missed.part > 0}>"{name}: {words.share(summary.missed)} of taps miss"</b>
    if summary.runs < batch.size {
      " "
      <small>"in the {summary.runs.with_noun("run", "runs")} where it appears"</small>
    }
  </p>
  if not summary.hits.is_empty() {
    <ul aria-label="What the misses of {name} hit">
      for i, hit in summary.hits key i {
        target = if hit.block is some(at) { document.committed.blocks[at].name } else { "nothing" }
        <li>"{words.share(hit.share)} hit {target}"</li>
      }
    </ul>
  }
}
