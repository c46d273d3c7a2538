// Shows the form for whatever is selected.
import ../state/document
import ../state/selection
import ./block_form { BlockForm }
import ./request_form { RequestForm }

pub view Inspector() {
  <section class="inspector" aria-label="Inspector" tabindex="-1">
    if selection.part is :block(id) and document.design.block(id) is some(block) {
      <BlockForm key={id} block={block}/>
    } else if selection.part is :request(id) and document.design.request(id) is some(request) {
      <RequestForm key={id} request={request}/>
    } else {
      <p class="empty">"Choose a block or a request on the timeline to edit it."</p>
    }
  </section>
}
