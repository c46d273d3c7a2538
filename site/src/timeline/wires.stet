// A line from each response down to the last block that waits for it.
import ../marks
import ../rules/design
import ../state/document
import ../state/runs

// The line for adding a request comes between the requests and the blocks.
pub view Wires() {
  requests = document.design.requests

  for row, request in requests {
    sent = runs.own.played.exchanges[row].sent else continue
    last =
      document.design.blocks.find_last_where(block => block.needs.has(request.id)) else continue
    <i
      class="moment wire"
      data-hue={marks.hue(request.id)}
      style.--at={sent + request.delay}
      style.--first={row}
      style.--last={requests.size + 1 + last}
    ></i>
  }
}

// A dot wherever a block's track meets the wire of a response that it waits for.
pub view Joints(needs: [design.Id]) {
  for row, request in document.design.requests if needs.has(request.id) {
    sent = runs.own.played.exchanges[row].sent else continue
    <i class="moment joint" data-hue={marks.hue(request.id)} style.--at={sent + request.delay}></i>
  }
}
