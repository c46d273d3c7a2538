// Makes up new parts for a design, and ties them together.
import ./design {
  Block, Design, Id, Kind, Ms, Request, max_blocks, max_ms, max_requests, usual_range, usual_tap,
}

// Returns the new block's id, or none if the screen is full.
pub fn add_block(edit screen: Design, kind: Kind) -> Id? {
  if screen.blocks.size >= max_blocks { return none }
  id = unused_id(screen.blocks.map(block => block.id))
  name = unused_name(kind.label, screen.blocks.map(block => block.name))
  var added = Block { id, name, kind, height: kind.height }
  if kind == :button {
    added = Block { ..added, tap_after: usual_tap, tap_range: usual_range }
  }

  // Content goes above the buttons that end the screen.
  last_content = screen.blocks.find_last_where(block => block.kind != :button) else -1
  position = if kind == :button { screen.blocks.size } else { last_content + 1 }
  screen.insert_block(position, added)
  id
}

// Returns the new request's id, or none if there's no room. Its other times are guessed from
// `delay`.
pub fn add_request(edit screen: Design, pause: Ms, delay: Ms) -> Id? {
  if screen.requests.size >= max_requests { return none }
  id = unused_id(screen.requests.map(request => request.id))
  name = unused_name("Request", screen.requests.map(request => request.name))
  slow = min(delay * 2, max_ms)
  screen.push_request(Request {
    id,
    name,
    pause,
    delay,
    fast: delay / 5,
    slow,
    timeout: max(slow, 2500),
  })

  id
}

pub fn toggle_need(edit block: Block, request: Id) {
  claim every id: Id {
    block.needs.has(id) == ((old block.needs).has(id) != (id == request))
  }

  if block.needs.has(request) {
    block.needs.retain(need => need != request)
  } else {
    block.needs.push(request)
  }
}

fn unused_id(used: [Id]) -> Id {
  claim not used.has(result)

  var id: Id = 1
  while used.has(id) { id += 1 }
  id
}

fn unused_name(stem: Str, used: [Text]) -> Text {
  var name = Text(stem), number = 1
  while used.has(name) {
    number += 1
    name = "{stem} {number}"
  }

  name
}
