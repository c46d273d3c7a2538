// Adds and removes blocks and requests, and keeps the selection in step.
import ../rules/design { Id, Kind, Ms, max_blocks, max_requests }
import ../rules/edits
import ./document
import ./selection { Part }

pub live has_room_for_block = document.design.blocks.size < max_blocks
pub live has_room_for_request = document.design.requests.size < max_requests

pub fn add_block(kind: Kind) {
  var added: Id? = none
  document.change_now(it => added = edits.add_block(edit it, kind))
  selection.select(:block(added else return))
}

pub action add_request(pause: Ms, delay: Ms) {
  queue if running

  var added: Id? = none
  await document.change_after_entry(it => added = edits.add_request(edit it, pause, delay))
  selection.select(:request(added else return))
}

pub fn remove(part: Part) {
  document.change_now(it => match part {
    :block(id) => it.remove_block(id)
    :request(id) => it.remove_request(id)
  })
}
