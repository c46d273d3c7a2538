// Finds which of a button's taps don't land on it, and what they hit instead.
import ./design { Checks, Ms, TapRange, max_blocks }
import ./frames { Frame }
import ./layout
import ./replay { Lane }
import ./sight

// Taps in a row that all hit the same block, or nothing. `hit` is a position among the lanes.
pub data Miss { earliest: Ms, latest: Ms, hit: Size? }

// The taps that were tried on the button at this position, and those that miss, earliest first.
pub data Tally { key button: Size, tried: TapRange, misses: List<Miss> }

// What the batch keeps of a tally: how many taps there were, how many missed, and how many of those
// hit the block at each position or hit nothing. If none missed, `on_block` is empty. The counts
// aren't looked up by a Miss's `hit`, since a Map or a search makes the largest batches a quarter
// slower.
pub data Count { key button: Size, taps: Int, missed: Int, on_block: List<Int>, on_nothing: Int }

spec fn taps_that_hit(all: [Miss], hit: Size?) -> Int {
  all.filter(miss => miss.hit == hit).sum(miss => miss.latest - miss.earliest + 1)
}

pub fn Tally.count(self) -> Count {
  claim result.button == @button and result.taps == @tried.latest - @tried.earliest + 1
  claim result.missed == @misses.sum(miss => miss.latest - miss.earliest + 1)
  claim result.on_block.is_empty() == @misses.is_empty()
  claim every position, taps in result.on_block { taps == taps_that_hit(@misses, position) }
  claim result.on_nothing == taps_that_hit(@misses, none)

  var on_block = List.filled(if @misses.is_empty() { 0 } else { max_blocks }, 0)
  var on_nothing = 0, missed = 0
  for i, miss in @misses {
    invariant on_block.size == if @misses.is_empty() { 0 } else { max_blocks }
    invariant every position, taps in on_block { taps == taps_that_hit(@misses[..i], position) }
    invariant on_nothing == taps_that_hit(@misses[..i], none)

    taps = miss.latest - miss.earliest + 1
    missed += taps
    if miss.hit is some(position) { on_block[position] += taps } else { on_nothing += taps }
  }

  Count { button: @button, taps: @tried.size(), missed, on_block, on_nothing }
}

// The unbroken stretches of taps that miss, whatever they hit.
pub fn Tally.stretches(self) -> List<TapRange> {
  var joined = List<TapRange>()
  for miss in @misses {
    if joined.last() is some(last) and last.latest + 1 == miss.earliest {
      joined[joined.size - 1].latest = miss.latest
    } else {
      joined.push(TapRange { earliest: miss.earliest, latest: miss.latest })
    }
  }

  joined
}

// There's a tally for each button that's set to be tapped, and appears.
pub fn all(lanes: [Lane], checks: Checks) -> List<Tally> {
  claim every tally in result { sight.is_true_tally(lanes, checks, tally) }
  claim every button, lane in lanes {
    if sight.is_tapped(lane) {
      any tally in result { tally.button == button }
    }
  }

  claim result.all_distinct(tally => tally.button)

  film = frames.all(lanes)
  var tallies = List<Tally>()
  for button, lane in lanes {
    invariant tallies.all_distinct(it => it.button) and every it in tallies { it.button < button }

    appears = lane.schedule.content_at else continue
    tried = lane.block.taps_tried() else continue
    misses = sweep(film, lanes, button, appears, tried, checks)
    tallies.push(Tally { button, tried, misses })
  }

  tallies
}

// Taps land alike until either their aim or their touch comes in another frame.
fn sweep(
  film: [Frame],
  lanes: [Lane],
  button: Size,
  appears: Int,
  tried: TapRange,
  checks: Checks,
) -> List<Miss> {
  proved require frames.is_film(film, lanes)
    and button < lanes.size
    and lanes[button].schedule.content_at == appears
  require appears >= 0
  claim appears + tried.latest <= Int.max_value()
  claim sight.are_all_misses(lanes, checks, button, tried.earliest, tried.latest, result)

  height = lanes[button].block.height
  var misses = List<Miss>(), earliest: Int = tried.earliest, aim = 0, touch = 0
  while earliest <= tried.latest {
    invariant tried.earliest <= earliest <= tried.latest + 1
    invariant sight.are_all_misses(lanes, checks, button, tried.earliest, earliest - 1, misses)
    invariant appears + earliest - 1 <= Int.max_value() or earliest == tried.earliest

    at = appears + earliest
    while film[aim].until <= max(appears, at - checks.aim) {
      invariant aim >= 0 and if aim < film.size { film[aim].from <= max(appears, at - checks.aim) }

      aim += 1
    }

    while film[touch].until <= at {
      invariant touch >= 0 and if touch < film.size { film[touch].from <= at }

      touch += 1
    }

    until = min(film[aim].until + checks.aim, film[touch].until)
    latest = min(tried.latest, until - 1 - appears)
    hit = layout.find(film[touch].slots, film[aim].slots[button].top + height / 2)
    prove every after in earliest..=latest {
      every index in 0..lanes.size {
        (hit == index) == sight.lands_on(lanes, checks, button, after, index)
      }
    } by {
      prove layout.shows(film[aim].slots, lanes, appears + after - min(after, checks.aim))
      prove layout.shows(film[touch].slots, lanes, appears + after)
    }

    if hit != button { misses.push(Miss { earliest, latest, hit }) }

    earliest = latest + 1
  }

  misses
}
