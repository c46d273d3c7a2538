// Compares a run with what someone sees who films the kiosk at every millisecond. It takes only
// each block's phase from the replay, and has its own layout, with the sizes that README.md gives.
import random
import ./design { Block, Checks, TapRange }
import ./findings { Problem }
import ./misses { Miss }
import ./replay { Lane }
import ./samples { BlockSketch, RequestSketch, Sketch, Tiny, horizon }
import ./schedule { Phase }

// How one block looks in one frame of the film. `next_top` is where the block below it starts.
data Slot { phase: Phase, top: Int, bottom: Int, next_top: Int }

fn photograph(lanes: [Lane], now: Int) -> List<Slot> {
  var slots = List<Slot>(), top = 16
  for lane in lanes {
    (block, phase) = (lane.block, lane.phase_at(now))
    is_skeleton = phase == :placeholder and block.placeholder?.style == :skeleton
    is_full = block.keeps_space or phase == :content or is_skeleton or block.height < 72
    bottom = top + if is_full { block.height } else { 72 }
    next_top = if phase == :blank and not block.keeps_space { top } else { bottom + 12 }
    slots.push(Slot { phase, top, bottom, next_top })
    top = next_top
  }

  slots
}

fn watch_tap(film: [List<Slot>], button: Size, after: Int, aim: Int) -> Tap? {
  appears = try film.find_where(frame => frame[button].phase == :content)
  at = appears + after
  var aimed_at = at
  while aimed_at > appears and at - aimed_at < aim { aimed_at -= 1 }

  target = film[aimed_at][button]
  y = (target.top + target.bottom) / 2
  hit = film[at].find_where(slot => slot.phase != :blank and slot.top <= y < slot.bottom)
  Tap { button, aimed_at, at, y, hit: hit.map(index => Size(index)) }
}

fn watch_moves(film: [List<Slot>], blocks: [Block], tap: Tap) -> List<Finding> {
  var seen = List<Finding>()
  for now in tap.aimed_at + 1..=tap.at {
    (before, after) = (film[now - 1], film[now])
    distance = after[tap.button].top - before[tap.button].top
    if distance == 0 { continue }

    var pusher = 0, most = 0
    for i in 0..tap.button {
      change = after[i].next_top - after[i].top - (before[i].next_top - before[i].top)
      if (change > 0) == (distance > 0) and change.abs() > most {
        (pusher, most) = (i, change.abs())
      }
    }

    problem = Problem.shift(blocks[tap.button].id, blocks[pusher].id)
    seen.push(Finding { problem, from: now, until: tap.at, distance })
  }

  seen
}

// Tries each tap of the range by itself, and lists a move once, however many of them it catches.
fn watch_range(
  film: [List<Slot>],
  blocks: [Block],
  yours: Tap,
  range: TapRange,
  aim: Int,
) -> List<Finding> {
  var seen = Map<Int, Finding>()
  for after in range.earliest..=range.latest {
    tap = watch_tap(film, yours.button, after, aim) else panic("the button never appears")
    for move in watch_moves(film, blocks, tap) {
      edit listed = seen.get_or_insert(move.from, Finding { ..move, until: move.from })
      listed.caught = TapRange { earliest: listed.caught?.earliest else after, latest: after }
      if tap == yours { listed.until = tap.at }
    }
  }

  seen.values()
}

// Which request an error is blamed on is checked against the ticking kiosk, in replay.tests.
fn watch_flicker(film: [List<Slot>], lane: Lane, index: Size, blink: Int) -> List<Finding> {
  var seen = List<Finding>(), from = 0
  for now in 1..film.size {
    was = film[now - 1][index].phase
    if was == film[now][index].phase { continue }
    if was != :blank and now - from < blink {
      problem: Problem = if was == :placeholder {
        :blink(lane.block.id)
      } else {
        :error_flash(lane.block.id, lane.wait.timeout()?.request else panic("nothing timed out"))
      }

      seen.push(Finding { problem, from, until: now })
    }

    from = now
  }

  seen
}

// A tally has every tap of the range, or else just yours, and lists those that land elsewhere.
fn expect_tally(film: [List<Slot>], block: Block, tally: Tally, aim: Int) {
  yours = block.tap_after else panic("the button isn't tapped")
  expect tally.tried == (block.tap_range else TapRange { earliest: yours, latest: yours })

  var seen = List<(Int, Size?)>(), listed = List<(Int, Size?)>()
  for after in tally.tried.earliest..=tally.tried.latest {
    tap = watch_tap(film, tally.button, after, aim) else panic("the button never appears")
    if tap.hit != tally.button { seen.push((after, tap.hit)) }
  }

  for miss in tally.misses {
    for after in miss.earliest..=miss.latest { listed.push((after, miss.hit)) }
  }

  expect listed == seen and tally.count().missed == seen.size
  expect tally.count().on_nothing == seen.count(it => it.1 is none)
  for position, taps in tally.count().on_block { expect taps == seen.count(it => it.1 == position) }

  missed = seen.map(it => it.0)
  expect tally.stretches().map(it => Int(it.earliest))
    == missed.filter(it => not missed.has(it - 1))
  expect tally.stretches().map(it => Int(it.latest)) == missed.filter(it => not missed.has(it + 1))
}

fn expect_as_filmed(sketch: Sketch, checks: Checks) -> Run {
  screen = sketch.design(checks: checks)
  run = Run(screen, sketch.delays())
  film = List.filled_by(horizon, now => photograph(run.played.lanes, now))

  var seen_taps = List<Tap>()
  for index, lane in run.played.lanes {
    var seen = watch_flicker(film, lane, index, checks.blink)
    if lane.block.tap_after is some(after)
        and watch_tap(film, index, after, checks.aim) is some(tap) {
      if lane.block.tap_range is some(range) {
        seen.append(watch_range(film, screen.blocks, tap, range, checks.aim))
      } else {
        seen.append(watch_moves(film, screen.blocks, tap))
      }

      seen_taps.push(tap)
    }

    expect run.findings.filter(it => it.problem.block() == lane.block.id) == seen
    for now in 0..horizon {
      is_marked = seen.any(it => it.distance == 0 and it.from <= now < it.until)
      expect run.flickers(lane.block.id, now) == is_marked
    }
  }

  expect run.findings.all(it => screen.block(it.problem.block()) is not none)
  expect run.findings.map(it => it.from) == run.findings.map(it => it.from).sorted()
  expect run.taps == seen_taps
  expect run.tallies.map(it => it.button) == seen_taps.map(tap => tap.button)
  for tally in run.tallies {
    expect_tally(film, screen.blocks[tally.button], tally, checks.aim)
  }

  var events = seen_taps.map(tap => tap.at)
  for now in 1..horizon {
    if film[now] != film[now - 1] { events.push(now) }
  }

  for i, it in run.played.exchanges { events.push((it.sent else continue) + sketch.delays()[i]) }
  expect run.ends_at() == events.max()
  run
}

test "the findings and taps are those of someone who watches every millisecond" (
  sketch: Sketch,
  blink: Tiny,
  aim: Tiny,
) {
  _ = expect_as_filmed(sketch, Checks { blink, aim })
}

// Few generated sketches move a button, so these are drawn to be busy, and counted.
test "the findings and taps are as filmed on busy screens, where buttons move and taps miss" {
  var rng = random.new(1), found = List<Finding>(), tapped = List<Tap>(), missed = List<Miss>()
  for _ in 0..1000 {
    run = expect_as_filmed(samples.busy(edit rng), Checks { blink: 4, aim: 8 })
    found.extend(run.findings)
    tapped.extend(run.taps)
    missed.extend(run.tallies.filter(it => it.tried.size() > 1).flat_map(it => it.misses))
  }

  expect found.count(it => it.distance > 0) > 100 and found.count(it => it.distance < 0) > 10
  expect found.count(it => it.distance != 0 and it.caught is none) > 100
  expect found.count(it => it.caught is not none) > 100
  expect found.count(it => it.problem is :blink(_)) > 100
  expect found.count(it => it.problem is :error_flash(_, _)) > 100
  expect tapped.count(tap => tap.hit is none) > 10
  expect tapped.count(tap => tap.hit is some(hit) and hit != tap.button) > 100
  expect missed.count(it => it.hit is none) > 10
    and missed.count(it => it.latest > it.earliest) > 100
}

test "the findings and taps are as filmed on screens with groups" {
  var rng = random.new(3), found = List<Finding>()
  for _ in 0..500 {
    found.extend(expect_as_filmed(samples.grouped(edit rng), Checks { blink: 4, aim: 8 }).findings)
  }

  expect found.count(it => it.distance != 0) > 50 and found.count(it => it.distance == 0) > 50
}

test "the findings and taps are as filmed if a timeout grows some blocks and shrinks others" (
  above: [(design.Height, Bool); 3],
) {
  late = RequestSketch { id: 0, follows: none, pause: 0, delay: 9, timeout: 5, allows_late: false }
  button = BlockSketch {
    id: 0,
    needs: [],
    placeholder: none,
    height: 56,
    keeps_space: false,
    joins_above: false,
    tap_after: 6,
    spread: each(none, (6, 6)),
  }

  waiting = above.map(((height, has_skeleton)) => BlockSketch {
    ..button,
    needs: [0],
    placeholder: if has_skeleton { (:skeleton, 0, 0) } else { none },
    height,
    tap_after: none,
  })

  blocks = [waiting[0], waiting[1], waiting[2], button]
  _ = expect_as_filmed(Sketch { requests: [late, late, late], blocks }, Checks { blink: 4, aim: 4 })
}
