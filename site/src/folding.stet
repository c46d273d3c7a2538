// Ranges can find hundreds of moves in a run, which would bury the next run and slow every edit.
// So such a list shows its first few lines until it's unfolded.
import ./rules/findings { Finding }

const most_lines = 12
const folded_lines = 4

fn is_long(findings: [Finding]) -> Bool {
  findings.size > most_lines and findings.any(it => it.caught is not none)
}

pub fn shown(findings: [Finding], is_unfolded: Bool) -> [Finding] {
  if is_long(findings) and not is_unfolded { findings[..folded_lines] } else { findings }
}

pub view Unfold(findings: [Finding], edit is_unfolded: Bool) {
  if is_long(findings) {
    <button
      class="link unfold"
      aria-expanded={@is_unfolded}
      on.click={@is_unfolded = not @is_unfolded}
    >
      if @is_unfolded { "Show fewer" } else { "Show all {findings.size} problems" }
    </button>
  }
}
