// Finds which of a button's taps don't land on it, and what they hit instead.
import ./design { Checks, Ms, TapRange, max_blocks }
import ./frames { Frame }
import ./replay { Lane }

// Taps in a row that all hit the same block, or nothing. `hit` is a position among the lanes.
pub data Miss { earliest: Ms, latest: Ms, hit: Size? }

// The taps that were tried on the button at this position, and those that miss, earliest first.
pub data Tally { key button: Size, tried: TapRange, misses: List<Miss> }

// What the batch keeps of a tally: how many taps there were, and how many missed by hitting the
// block at each position. Nothing counts as a block below all the others. If none missed, `hits`
// is empty.
pub data Count { key button: Size, taps: Int, missed: Int, hits: List<Int> }

pub const nothing = max_blocks

pub fn Tally.count(self) -> Count {
  var hits = List.filled(if @misses.is_empty() { 0 } else { nothing + 1 }, 0)
  for miss in @misses {
    hits[miss.hit else nothing] += miss.latest - miss.earliest + 1
  }

  Count { button: @button, taps: @tried.size(), missed: hits.sum(), hits }
}

// The unbroken stretches of taps that miss, whatever they hit.
pub fn Tally.stretches(self) -> List<TapRange> {
  var joined = List<TapRange>()
  for miss in @misses {
    if joined.last() is some(last) and last.latest + 1 == miss.earliest {
      joined[joined.size - 1].latest = miss.latest
    } else {
      joined.push(TapRange { earliest: miss.earliest, latest: miss.latest })
    }
  }

  joined
}

// There's a tally for each button that's set to be tapped, and appears.
pub fn all(lanes: [Lane], checks: Checks) -> List<Tally> {
  film = frames.all(lanes)
  var tallies = List<Tally>()
  for button, lane in lanes {
    appears = lane.schedule.content_at else continue
    tried = lane.block.taps_tried() else continue
    misses = sweep(film, button, lane.block.height, appears, tried, checks)
    tallies.push(Tally { button, tried, misses })
  }

  tallies
}

// Taps land alike until either their aim or their touch comes in another frame.
fn sweep(
  film: [Frame],
  button: Size,
  height: Int,
  appears: Int,
  tried: TapRange,
  checks: Checks,
) -> List<Miss> {
  var misses = List<Miss>(), earliest: Int = tried.earliest, aim = 0, touch = 0
  while earliest <= tried.latest {
    at = appears + earliest
    while film[aim].until <= max(appears, at - checks.aim) { aim += 1 }
    while film[touch].until <= at { touch += 1 }

    until = min(film[aim].until + checks.aim, film[touch].until)
    latest = min(tried.latest, until - 1 - appears)
    hit = film[touch].find(film[aim].slots[button].top + height / 2)
    if hit != button { misses.push(Miss { earliest, latest, hit }) }

    earliest = latest + 1
  }

  misses
}
