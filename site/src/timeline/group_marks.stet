// Marks a block's group on its track, and how long the group holds it back.
import ../rules/groups
import ../rules/replay { Lane }
import ../state/document
import ../words

// Each block draws its own piece of the bracket, which then lines up with its row.
pub view GroupMarks(lane: Lane) {
  [first, .., last] = groups.members(document.design.blocks, lane.block.id) else return
  has_dropped_out = lane.wait.timeout() is not none
  tie = if has_dropped_out { "times out, and drops out of" } else { "is in" }
  membership = "{lane.block.name} {tie} the group from {first.name} to {last.name}"

  <i
    class="bracket"
    class.first={lane.block.id == first.id}
    class.last={lane.block.id == last.id}
    class.dropped={has_dropped_out}
    role="img"
    aria-label={membership}
    data-tip={membership}
  ></i>
  if lane.held_back() is some((from, until)) {
    reason = "{lane.block.name} waits for its group from {from.with_commas()} to {words.ms(until)}"
    <i
      class="stretch held"
      style.--from={from}
      style.--until={until}
      role="img"
      aria-label={reason}
      data-tip={reason}
    ></i>
  }
}
