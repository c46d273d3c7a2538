// Reads a design from text that may have been written by hand.
import json
import ./design { Design, max_blocks, max_requests }

pub fn read_design(text: Str) -> Design? {
  found = try json.try_decode<Design>(text)
  if is_sound(found) { found } else { none }
}

// Whether its ids are distinct, and each one that it mentions is there.
pub fn is_sound(screen: Design) -> Bool {
  if screen.requests.size > max_requests or screen.blocks.size > max_blocks { return false }
  ids = screen.requests.map(request => request.id)
  for i, request in screen.requests {
    if ids[..i].has(request.id) { return false }
    if request.after is some(earlier) and not ids[..i].has(earlier) { return false }
  }

  are_distinct(screen.blocks.map(block => block.id))
    and screen.blocks.all(block => are_distinct(block.needs) and block.needs.all(id => ids.has(id)))
}

fn are_distinct(ids: [design.Id]) -> Bool { Set.of(ids).size == ids.size }
