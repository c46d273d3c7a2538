// Names the buttons that were tried at only one time, beside an offer to try more.
import ../rules/design { Id }
import ../rules/tap_edits
import ../state/document
import ../state/trials
import ../words

fn vary(button: Id) {
  document.change_now(
    it => it.change_block(button, block => tap_edits.set_varied(edit block, true))
  )
}

pub view Offers() {
  <ul class="offers" aria-label="Buttons that were tried at only one time">
    for position, block in document.committed.blocks {
      tried = block.taps_tried() else continue
      if tried.size() > 1 or not trials.has_tapped(position) { continue }

      // A range whose ends meet is only one time too.
      offer = if block.tap_range is none { "Turn on its range" } else { "Widen its range" }
      <li>
        <span>"{block.name} was tried at only one time, {words.ms(tried.earliest)}."</span>
        <button class="small" aria-label="{offer}: {block.name}" on.click={vary(block.id)}>
          {offer}
        </button>
      </li>
    }
  </ul>
}
