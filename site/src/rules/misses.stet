// Finds which of a button's taps don't land on it, and what they hit instead.
import ./design { Checks, TapRange }
import ./frames { Frame }
import ./replay { Lane }

// Taps in a row that all hit the same block, or nothing. `hit` is a position among the lanes.
pub data Miss { taps: TapRange, hit: Size? }

// The taps that were tried on the button at this position, and those that miss, earliest first.
pub data Tally { key button: Size, tried: TapRange, misses: List<Miss> }

pub fn Tally.missed(self) -> Int { @misses.sum(miss => miss.taps.size()) }

// The unbroken stretches of taps that miss, whatever they hit.
pub fn Tally.stretches(self) -> List<TapRange> {
  var joined = List<TapRange>()
  for miss in @misses {
    if joined.last() is some(last) and last.latest + 1 == miss.taps.earliest {
      joined[joined.size - 1].latest = miss.taps.latest
    } else {
      joined.push(miss.taps)
    }
  }

  joined
}

// There's a tally for each button that's set to be tapped, and appears.
pub fn all(lanes: [Lane], checks: Checks) -> List<Tally> {
  film = frames.all(lanes)
  var tallies = List<Tally>()
  for button, lane in lanes {
    appears = lane.schedule.content_at else continue
    tried = lane.block.taps_tried() else continue
    misses = sweep(film, button, lane.block.height, appears, tried, checks)
    tallies.push(Tally { button, tried, misses })
  }

  tallies
}

// Taps land alike until either their aim or their touch comes in another frame.
fn sweep(
  film: [Frame],
  button: Size,
  height: Int,
  appears: Int,
  tried: TapRange,
  checks: Checks,
) -> List<Miss> {
  var misses = List<Miss>(), earliest: Int = tried.earliest, aim = 0, touch = 0
  while earliest <= tried.latest {
    at = appears + earliest
    while film[aim].is_over_at(max(appears, at - checks.aim)) { aim += 1 }
    while film[touch].is_over_at(at) { touch += 1 }

    var latest: Int = tried.latest
    if film[aim].until is some(end) { latest = min(latest, end - 1 + checks.aim - appears) }
    if film[touch].until is some(end) { latest = min(latest, end - 1 - appears) }

    hit = film[touch].find(film[aim].slots[button].top + height / 2)
    if hit != button {
      misses.push(Miss { taps: TapRange { earliest, latest }, hit })
    }

    earliest = latest + 1
  }

  misses
}
