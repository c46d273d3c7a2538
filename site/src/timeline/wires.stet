// The wires that run from each response down to the blocks that wait for it.
import ../marks
import ../rules/design { Block, Request }
import ../rules/edits
import ../state/document
import ../state/entry
import ../state/runs
import ../state/selection

pub view Wires() {
  // The line for adding a request comes between the requests and the blocks.
  first_block_row = document.design.requests.size + 1

  for row, request in document.design.requests {
    sent = runs.own.played.exchanges[row].sent else continue
    last = document.design.blocks.find_last_where(block => has_dot(block, request)) else continue
    <i
      class="moment wire"
      data-hue={marks.hue(request.id)}
      style.--at={sent + request.delay}
      style.--first={row}
      style.--last={first_block_row + last}
    ></i>
  }
}

// The selected block or request also has a hollow dot for each tie that it could make.
fn has_dot(block: Block, request: Request) -> Bool {
  block.needs.has(request.id)
    or selection.part == :request(request.id)
    or selection.part == :block(block.id)
}

action toggle(block: design.Id, request: design.Id) {
  queue if running

  await document.change_after_entry(
    it => it.change_block(block, found => edits.toggle_need(edit found, request))
  )

  // With one of the two selected, a dot that's been emptied stays in sight to be clicked again.
  if selection.part != :request(request) { selection.select(:block(block)) }
}

// The places where the wires cross one block's track.
pub view Dots(block: Block) {
  for row, request in document.design.requests if has_dot(block, request) {
    sent = runs.own.played.exchanges[row].sent else continue
    is_tied = block.needs.has(request.id)
    <button
      class="plain moment dot"
      class.front={selection.part == :request(request.id)}
      aria-label="{block.name} waits for {request.name}"
      aria-pressed={is_tied}
      data-tip={if is_tied { "Stop waiting for {request.name}" } else { "Wait for {request.name}" }}
      data-hue={marks.hue(request.id)}
      style.--at={sent + request.delay}
      // Leaving a field now could move the dot away before its click.
      on.mousedown={if entry.is_open() { event.prevent_default() }}
      on.click={toggle(block.id, request.id)}
    ></button>
  }
}
