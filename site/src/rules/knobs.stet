// The times in a design that can be dragged along the timeline.
import ./design { Design, Id, Ms }
import ./tap_edits

pub type Knob =
  | pause(request: Id)
  | response(request: Id)
  | timeout(request: Id)
  | tap(block: Id)
  | earliest_tap(block: Id)
  | latest_tap(block: Id)

pub fn Knob.set(self, edit design: Design, value: Ms) {
  match self {
    :pause(id) => design.change_request(id, request => request.pause = value)
    :response(id) => design.change_request(id, request => request.delay = value)
    :timeout(id) => design.change_request(id, request => request.timeout = value)
    :tap(id) => design.change_block(id, block => tap_edits.set_tap(edit block, value))
    :earliest_tap(id) => design.change_block(id, block => tap_edits.set_earliest(edit block, value))
    :latest_tap(id) => design.change_block(id, block => tap_edits.set_latest(edit block, value))
  }
}
