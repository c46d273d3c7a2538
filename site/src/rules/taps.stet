// A passenger aims at the middle of a button, and touches that spot a little later, whatever has
// come to be there.
import ./design { Checks, TapRange }
import ./layout
import ./replay { Lane }
import ./sight

// `button` and `hit` are positions among the lanes.
pub data Tap { key button: Size, aimed_at: Int, at: Int, y: Int, hit: Size? }

pub fn Tap.is_miss(self) -> Bool { @hit != @button }

// Your tap on each button that appears.
pub fn all(lanes: [Lane], checks: Checks) -> List<Tap> {
  claim every tap in result { sight.is_true_tap(lanes, checks, tap) }
  claim every button, lane in lanes {
    if sight.is_tapped(lane) {
      any tap in result { tap.button == button }
    }
  }

  claim result.all_distinct(tap => tap.button)

  var found = List<Tap>()
  for button, lane in lanes {
    // The taps so far are of buttons above this one.
    invariant found.all_distinct(tap => tap.button) and every tap in found { tap.button < button }

    appears = lane.schedule.content_at else continue
    at = appears + (lane.block.tap_after else continue)

    // Nobody aims at a button before it's there.
    aimed_at = max(appears, at - checks.aim)
    y = layout.top_at(lanes, button, aimed_at) + lane.block.height / 2
    hit = layout.find(layout.lay_out(lanes, at), y)
    found.push(Tap { button, aimed_at, at, y, hit })
  }

  found
}

// The button's taps that a move at `time` would catch, by coming after the aim and no later than
// the touch.
pub fn caught_at(lane: Lane, checks: Checks, time: Int) -> TapRange? {
  claim every after: Int {
    (result is some(caught) and caught.earliest <= after <= caught.latest)
      == (sight.is_tried(lane, after) and sight.catches(lane, checks, time, after))
  }

  appears = try lane.schedule.content_at
  tried = try lane.block.taps_tried()
  if time <= appears or time > appears + tried.latest { return none }
  earliest = max(tried.earliest, time - appears)
  latest = min(tried.latest, time - appears + checks.aim - 1)
  if earliest <= latest { TapRange { earliest, latest } } else { none }
}
