// What a passenger sees and does, given what each block shows. The layout, the taps and the
// findings are proved against this. It has its own copy of the sizes in README.md, and must not
// call their code.
import ./design { Block, Checks, Ms }
import ./findings { Finding }
import ./misses { Miss, Tally }
import ./replay { Lane }
import ./schedule { Phase }
import ./taps { Tap }

pub spec fn height(block: Block, phase: Phase) -> Int {
  is_skeleton = phase == :placeholder and block.placeholder?.style == :skeleton
  if block.keeps_space or phase == :content or is_skeleton { return block.height }
  if phase == :blank { 0 } else { min(72, block.height) }
}

// A block that takes no room has no gap below it either.
pub spec fn room(lane: Lane, time: Int) -> Int {
  phase = lane.phase_at(time)
  if phase == :blank and not lane.block.keeps_space { 0 } else { height(lane.block, phase) + 12 }
}

pub spec fn top(lanes: [Lane], index: Int, time: Int) -> Int {
  require 0 <= index < lanes.size

  16 + lanes[..index].sum(lane => room(lane, time))
}

// Whether this block shows something `y` from the top of the screen.
pub spec fn covers(lanes: [Lane], index: Int, y: Int, time: Int) -> Bool {
  require 0 <= index < lanes.size

  lanes[index].phase_at(time) != :blank
    and 0 <= y - top(lanes, index, time) < height(lanes[index].block, lanes[index].phase_at(time))
}

pub spec fn is_tapped(lane: Lane) -> Bool {
  lane.schedule.content_at is not none and lane.block.tap_after is not none
}

// The tap comes its set time after the button appears, at what was the button's middle when the
// passenger aimed, and hits whatever is there now.
pub spec fn is_true_tap(lanes: [Lane], checks: Checks, tap: Tap) -> Bool {
  tap.button < lanes.size
    and lanes[tap.button].schedule.content_at is some(appears)
    and lanes[tap.button].block.tap_after is some(after)
    and tap.at == appears + after
    and tap.aimed_at == tap.at - min(after, checks.aim)
    and tap.y == top(lanes, tap.button, tap.aimed_at) + lanes[tap.button].block.height / 2
    and every index in 0..lanes.size { (tap.hit == index) == covers(lanes, index, tap.y, tap.at) }
    and if tap.hit is some(index) { index < lanes.size } else { true }
}

// Whether a tap this long after the button appears is tried: your tap, or any in its range.
pub spec fn is_tried(lane: Lane, after: Int) -> Bool {
  lane.schedule.content_at is not none
    and ((lane.block.tap_after is some(yours) and after == yours)
      or (lane.block.tap_range is some(range) and range.earliest <= after <= range.latest))
}

// Whether `time` is after the aim of such a tap, and no later than its touch.
pub spec fn catches(lane: Lane, checks: Checks, time: Int, after: Int) -> Bool {
  lane.schedule.content_at is some(appears)
    and appears < time
    and 0 <= appears + after - time < checks.aim
}

pub spec fn is_just_before_tap(lane: Lane, checks: Checks, time: Int) -> Bool {
  any after: Int { is_tried(lane, after) and catches(lane, checks, time, after) }
}

// Whether a tap this long after the button appears lands on the block at `index`. It aims and lands
// as your tap does.
pub spec fn lands_on(lanes: [Lane], checks: Checks, button: Int, after: Int, index: Int) -> Bool {
  opaque

  require 0 <= button < lanes.size and 0 <= index < lanes.size and after >= 0

  appears = lanes[button].schedule.content_at else return false
  at = appears + after
  if at > Int.max_value() { return false }
  y = top(lanes, button, at - min(after, checks.aim)) + lanes[button].block.height / 2
  covers(lanes, index, y, at)
}

// Each of its taps hits what it says, which isn't the button.
pub spec fn is_true_miss(lanes: [Lane], checks: Checks, button: Int, miss: Miss) -> Bool {
  require 0 <= button < lanes.size

  miss.hit != button
    and (if miss.hit is some(index) { index < lanes.size })
    and every after in miss.earliest..=miss.latest {
      every index in 0..lanes.size {
        (miss.hit == index) == lands_on(lanes, checks, button, after, index)
      }
    }
}

// Each tap from `first` to `last` that doesn't land on the button is among these, once.
pub spec fn are_all_misses(
  lanes: [Lane],
  checks: Checks,
  button: Int,
  first: Ms,
  last: Int,
  all: [Miss],
) -> Bool {
  require 0 <= button < lanes.size

  (every miss in all {
    first <= miss.earliest <= miss.latest <= last and is_true_miss(lanes, checks, button, miss)
  })
    and (every i in 1..all.size { all[i - 1].latest < all[i].earliest })
    and every after in first..=last {
      lands_on(lanes, checks, button, after, button)
        or any miss in all { miss.earliest <= after <= miss.latest }
    }
}

pub spec fn is_true_tally(lanes: [Lane], checks: Checks, tally: Tally) -> Bool {
  (first, last) = (tally.tried.earliest, tally.tried.latest)
  tally.button < lanes.size
    and (every after: Int {
      is_tried(lanes[tally.button], after) == (first <= after <= last)
    })
    and (lanes[tally.button].schedule.content_at else 0) + last <= Int.max_value()
    and are_all_misses(lanes, checks, tally.button, first, last, tally.misses)
}

// How far a block moves down the screen at this moment.
pub spec fn movement(lanes: [Lane], index: Int, time: Int) -> Int {
  require 0 <= index < lanes.size and time > Int.min_value()

  top(lanes, index, time) - top(lanes, index, time - 1)
}

// How far a block takes those below it in the direction of this move. It's negative if the block
// works against the move.
pub spec fn push(lane: Lane, move: Finding) -> Int {
  require move.from > Int.min_value()

  (before, after) = (room(lane, move.from - 1), room(lane, move.from))
  if move.distance > 0 { after - before } else { before - after }
}

// The button does move that far at that moment. The block that's blamed is above it, and takes it
// that way just then, as far as any other does and further than any that's higher.
pub spec fn is_move(lanes: [Lane], button: Int, found: Finding) -> Bool {
  opaque

  require 0 <= button < lanes.size

  found.from > Int.min_value()
    and found.distance == movement(lanes, button, found.from)
    and found.distance != 0
    and any pusher in 0..button { is_blamed(lanes, button, pusher, found) }
}

pub spec fn is_blamed(lanes: [Lane], button: Int, pusher: Int, found: Finding) -> Bool {
  require 0 <= pusher < button < lanes.size and found.from > Int.min_value()

  most = push(lanes[pusher], found)
  found.problem == :shift(lanes[button].block.id, lanes[pusher].block.id)
    and most > 0
    and (every other in 0..button { push(lanes[other], found) <= most })
    and every higher in 0..pusher { push(lanes[higher], found) < most }
}

pub spec fn is_true_shift(lanes: [Lane], checks: Checks, found: Finding) -> Bool {
  any button, lane in lanes {
    is_move(lanes, button, found)
      and is_just_before_tap(lane, checks, found.from)
      and names_its_taps(lane, checks, found)
  }
}

// It ends at your tap if it catches that, and with a range it has just the taps that it catches.
pub spec fn names_its_taps(lane: Lane, checks: Checks, found: Finding) -> Bool {
  lane.schedule.content_at is some(appears)
    and lane.block.tap_after is some(yours)
    and found.until
      == (if catches(lane, checks, found.from, yours) { appears + yours } else { found.from })
    and (found.caught is none) == (lane.block.tap_range is none)
    and if found.caught is some(caught) {
      every after: Int {
        (caught.earliest <= after <= caught.latest)
          == (is_tried(lane, after) and catches(lane, checks, found.from, after))
      }
    } else {
      true
    }
}

// Whenever a button moves just before a tap that's tried, that's among the findings.
pub spec fn has_every_shift(lanes: [Lane], checks: Checks, all: [Finding]) -> Bool {
  every button, lane in lanes {
    every time: Int {
      if is_just_before_tap(lane, checks, time) and movement(lanes, button, time) != 0 {
        any found in all { found.from == time and is_move(lanes, button, found) }
      }
    }
  }
}

// Whether the block is in this phase from `from` to `until` and no longer, which is too short.
pub spec fn is_brief(lane: Lane, phase: Phase, from: Int, until: Int, checks: Checks) -> Bool {
  from < until < from + checks.blink
    and every time: Int { (lane.phase_at(time) == phase) == (from <= time < until) }
}

// Whether the finding says that this block flickers in this phase.
pub spec fn names_flicker(found: Finding, lane: Lane, phase: Phase) -> Bool {
  match found.problem {
    :blink(block) => block == lane.block.id and phase == :placeholder
    :error_flash(block, request) =>
      block == lane.block.id and phase == :error and lane.wait.timeout()?.request == request
    :shift(_, _) => false
  }
}

pub spec fn is_true_flicker(lanes: [Lane], checks: Checks, found: Finding) -> Bool {
  phase: Phase = if found.problem is :blink(_) { :placeholder } else { :error }
  any lane in lanes {
    names_flicker(found, lane, phase) and is_brief(lane, phase, found.from, found.until, checks)
  }
}

// Whenever a block is in this phase too briefly, that's among the findings.
pub spec fn has_every_flicker(lanes: [Lane], phase: Phase, checks: Checks, all: [Finding]) -> Bool {
  every lane in lanes {
    every from: Int {
      every until: Int {
        if is_brief(lane, phase, from, until, checks) {
          any found in all {
            names_flicker(found, lane, phase) and found.from == from and found.until == until
          }
        }
      }
    }
  }
}

// Everything that goes wrong is listed, and nothing else.
pub spec fn is_true_report(lanes: [Lane], checks: Checks, all: [Finding]) -> Bool {
  has_every_shift(lanes, checks, all)
    and has_every_flicker(lanes, :placeholder, checks, all)
    and has_every_flicker(lanes, :error, checks, all)
    and every found in all {
      if found.problem is :shift(_, _) {
        is_true_shift(lanes, checks, found)
      } else {
        is_true_flicker(lanes, checks, found)
      }
    }
}
