// What a designer makes: one screen's blocks, and the requests that they wait for.
import json { Json }
import extra/sortable/moves { Move }

// Every edit replays the screen hundreds of times, so these keep a stray file from freezing the
// page.
pub const max_requests = 12
pub const max_blocks = 24

pub const max_ms = 60_000
pub const min_height = 40
pub const max_height = 400
pub const usual_tap = 1500
pub const usual_range = TapRange { earliest: 500, latest: 4000 }

pub type Id = Size
pub type Ms = Int where 0 <= it <= max_ms, "must be from 0 to 60,000 ms"
pub type Percent = Int where 0 <= it <= 100, "must be from 0 to 100"
pub type Height = Int where min_height <= it <= max_height, "must be from 40 to 400 px"

pub data Request {
  key id: Id,
  name: Text,
  // It's sent `pause` after this earlier request is answered, or else after the screen opens.
  after: Id? = none,
  pause: Ms = 0,
  // How long the response takes in the designer's own run, at its fastest and at its slowest.
  delay: Ms,
  fast: Ms,
  slow: Ms,
  timeout: Ms,
  // Whether a response that comes after the timeout may replace the error screen.
  allows_late: Bool = false,
} where fast <= slow

pub table Style | label: Str {
  spinner       | "Spinner"
  skeleton      | "Skeleton"
}

// It appears if its block is still waiting `delay` after the screen opens.
pub data Placeholder { style: Style, delay: Ms, minimum: Ms }

pub table Kind  | label: Str      | height: Height {
  heading       | "Heading"       | 44
  flight        | "Flight"        | 88
  passenger     | "Passenger"     | 56
  seat_map      | "Seat map"      | 170
  bags          | "Bags"          | 96
  offer         | "Offer"         | 72
  notice        | "Notice"        | 56
  boarding_pass | "Boarding pass" | 180
  button        | "Button"        | 56
}

// The taps from one time to another, both included. They count from when the button appears.
pub data TapRange { earliest: Ms, latest: Ms }
  where earliest <= latest, "must not end before it begins"

pub fn TapRange.size(self) -> Int { @latest - @earliest + 1 }

pub fn TapRange.has(self, time: Int) -> Bool { @earliest <= time <= @latest }

pub fn TapRange.nearest(self, time: Ms) -> Ms { time.clamp(@earliest, @latest) }

pub data Block {
  key id: Id,
  name: Text,
  kind: Kind,
  height: Height,
  needs: List<Id> = [],
  placeholder: Placeholder? = none,
  // Whether it takes its full height even before its content has come.
  keeps_space: Bool = false,
  // Whether it appears with whichever block is above it, if there is one.
  joins_above: Bool = false,
  // How long after a button appears the passenger taps it, if they do.
  tap_after: Ms? = none,
  // If passengers vary, all of these taps are tried, and `tap_after` is the one that's played.
  tap_range: TapRange? = none,
}
  where tap_after is none or kind == :button,
    tap_range is none or (tap_range is some(range) and tap_after is some(tap) and range.has(tap)),
    "must have a tap_after that's inside its tap_range"

// The taps that are tried, which is just your tap unless passengers vary.
pub fn Block.taps_tried(self) -> TapRange? {
  tap = try @tap_after
  @tap_range else TapRange { earliest: tap, latest: tap }
}

// Whatever shows for less than `blink` has blinked, and a passenger picks the spot to touch `aim`
// before the tap. At most `error_percent` of a batch's runs may end in an error.
pub data Checks { blink: Ms = 300, aim: Ms = 500, error_percent: Percent = 25 }

// A block that waited for a request that isn't there would show its content at once, so the ids
// have to add up. Only this file can write the two lists, and a file that's opened is tested.
pub type Design {
  pub readonly requests: List<Request>,
  pub readonly blocks: List<Block>,
  pub checks: Checks = Checks {},
}
  claim @requests.size <= max_requests and @blocks.size <= max_blocks
  claim every i, request in @requests { fits_below(request, @requests[..i]) }
  // allow(slow-guard): the sizes are tested first.
  claim every i, block in @blocks { not has_block(@blocks[..i], block.id) }
  // allow(slow-guard): the sizes are tested first, and a repeated need ends the test.
  claim every block in @blocks { can_wait(block.needs, @requests) }

pub Design is Json { is_saved = true }

fn has_request(requests: [Request], id: Id) -> Bool { requests.any(request => request.id == id) }

fn has_block(blocks: [Block], id: Id) -> Bool { blocks.any(block => block.id == id) }

// Whether its id is new, and any request that it follows is one of those above it.
pub fn fits_below(request: Request, above: [Request]) -> Bool {
  if has_request(above, request.id) { return false }
  if request.after is some(id) { has_request(above, id) } else { true }
}

fn can_wait(needs: [Id], requests: [Request]) -> Bool {
  claim result == (needs.all(id => has_request(requests, id)) and needs.all_distinct(id => id))

  for i, id in needs {
    if not has_request(requests, id) or needs[..i].has(id) { return false }
  }

  true
}

// For designs that are written in the source. It panics if their ids don't add up.
pub fn Design.new(requests: [Request] = [], blocks: [Block] = []) -> Design {
  require requests.size <= max_requests and blocks.size <= max_blocks
  require every i, request in requests { fits_below(request, requests[..i]) }
  require every i, block in blocks { not has_block(blocks[..i], block.id) }
  require every block in blocks { can_wait(block.needs, requests) }

  Design { requests, blocks }
}

pub fn Design.block(self, id: Id) -> read Block? { @blocks.first_where(block => block.id == id) }

pub fn Design.block_name(self, id: Id) -> Str { @block(id)?.name else "" }

pub fn Design.request(self, id: Id) -> read Request? {
  @requests.first_where(request => request.id == id)
}

pub fn Design.request_name(self, id: Id) -> Str { @request(id)?.name else "" }

// This and `change_block` do nothing if the id has gone, as it may have after an Undo. No control
// offers a change that would spoil the ids, so one that does is a bug, and panics.
pub fn Design.change_request(edit self, id: Id, change: fn(edit Request)) {
  position = @requests.find_where(request => request.id == id) else return
  var changed = copy @requests[position]
  change(edit changed)
  if changed.id != id or not fits_below(changed, @requests[..position]) {
    panic("a request has to keep its id, and can follow only one that's above it")
  }

  @requests[position] = changed
}

pub fn Design.change_block(edit self, id: Id, change: fn(edit Block)) {
  position = @blocks.find_where(block => block.id == id) else return
  var changed = copy @blocks[position]
  change(edit changed)
  if changed.id != id or not can_wait(changed.needs, @requests) {
    panic("a block has to keep its id, and can wait only for requests that are there, once each")
  }

  @blocks[position] = changed
}

pub fn Design.insert_block(edit self, position: Size, block: Block) {
  proved require @blocks.size < max_blocks and block.needs.is_empty()
  proved require not has_block(@blocks, block.id)

  @blocks.insert(position, block)
}

pub fn Design.push_request(edit self, request: Request) {
  proved require @requests.size < max_requests and request.after is none
  proved require not has_request(@requests, request.id)

  @requests.push(request)
}

pub fn Design.move_block(edit self, move: Move<Id>) {
  claim is_permutation(@blocks, old @blocks)

  move.apply(edit @blocks, block => block.id)
}

pub fn Design.remove_block(edit self, id: Id) { @blocks.retain(block => block.id != id) }

// The requests that followed it now follow whatever it did.
pub fn Design.remove_request(edit self, id: Id) {
  // Nothing else is untied, which would let its content appear too soon.
  claim @blocks.size == old @blocks.size
  claim every i, block in old @blocks {
    every need in block.needs { @blocks[i].needs.has(need) == (need != id) }
  }

  position = @requests.find_where(request => request.id == id) else return
  removed = @requests.remove(position)
  for edit request in @requests {
    if request.after == id { request.after = removed.after }
  }

  prove every request in old @requests { request.id == id or has_request(@requests, request.id) }
  for edit block in @blocks { block.needs = without(block.needs, id) }
}

fn without(needs: [Id], gone: Id) -> List<Id> {
  claim every id: Id { result.has(id) == (needs.has(id) and id != gone) }
  claim if needs.all_distinct(id => id) { result.all_distinct(id => id) }

  needs.filter(need => need != gone)
}

// The nearest time that's a whole number of hundredths of a second.
pub fn round_ms(time: F64) -> Ms { (time / 10.0).round().to_int_clamped(0, max_ms / 10) * 10 }
