// What a designer makes: one screen's blocks, and the requests that they wait for.
import json { Json }

// Every edit replays the screen hundreds of times, so these keep a stray file from freezing the
// page.
pub const max_requests = 12
pub const max_blocks = 24

pub const max_ms = 60_000
pub const min_height = 40
pub const max_height = 400
pub const usual_tap = 1500

pub type Id = Size
pub type Ms = Int where 0 <= it <= max_ms, "must be from 0 to 60,000 ms"
pub type Height = Int where min_height <= it <= max_height, "must be from 40 to 400 px"

pub data Request {
  key id: Id,
  name: Text,
  // It's sent `pause` after this earlier request is answered, or else after the screen opens.
  after: Id? = none,
  pause: Ms = 0,
  // How long the response takes in the designer's own run, at its fastest and at its slowest.
  delay: Ms,
  fast: Ms,
  slow: Ms,
  timeout: Ms,
  // Whether a response that comes after the timeout may replace the error screen.
  allows_late: Bool = false,
} where fast <= slow

pub table Style | label: Str {
  spinner       | "Spinner"
  skeleton      | "Skeleton"
}

// It appears if its block is still waiting `delay` after the screen opens.
pub data Placeholder { style: Style, delay: Ms, minimum: Ms }

pub table Kind  | label: Str      | height: Height {
  heading       | "Heading"       | 44
  flight        | "Flight"        | 88
  passenger     | "Passenger"     | 56
  seat_map      | "Seat map"      | 170
  bags          | "Bags"          | 96
  offer         | "Offer"         | 72
  notice        | "Notice"        | 56
  boarding_pass | "Boarding pass" | 180
  button        | "Button"        | 56
}

pub data Block {
  key id: Id,
  name: Text,
  kind: Kind,
  height: Height,
  needs: List<Id> = [],
  placeholder: Placeholder? = none,
  // Whether it takes its full height even before its content has come.
  keeps_space: Bool = false,
  // How long after a button appears the passenger taps it, if they do.
  tap_after: Ms? = none,
} where tap_after is none or kind == :button

// Whatever shows for less than `blink` has blinked, and a passenger picks the spot to touch `aim`
// before the tap.
pub data Checks { blink: Ms = 300, aim: Ms = 500 }

pub data Design { requests: List<Request>, blocks: List<Block>, checks: Checks = Checks {} }

pub Design is Json { is_saved = true }

pub fn Design.block(self, id: Id) -> read Block? { @blocks.first_where(block => block.id == id) }

pub fn Design.block_name(self, id: Id) -> Str { @block(id)?.name else "" }

pub fn Design.request(self, id: Id) -> read Request? {
  @requests.first_where(request => request.id == id)
}

pub fn Design.request_name(self, id: Id) -> Str { @request(id)?.name else "" }

// This and `change_block` do nothing if the id has gone, as it may have after an Undo.
pub fn Design.change_request(edit self, id: Id, change: fn(edit Request)) {
  if edit @requests.first_where(request => request.id == id) is some(found) { change(edit found) }
}

pub fn Design.change_block(edit self, id: Id, change: fn(edit Block)) {
  if edit @blocks.first_where(block => block.id == id) is some(found) { change(edit found) }
}

// The nearest time that's a whole number of hundredths of a second.
pub fn round_ms(time: F64) -> Ms { (time / 10.0).round().to_int_clamped(0, max_ms / 10) * 10 }
