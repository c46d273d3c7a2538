import ./design { Block, Checks }
import ./examples { check_in }
import ./samples { Sketch, SmallId }

test "the passenger's spinner blinks in just the trials that were worked out by hand" {
  trials = try_all(check_in, 1)
  for trial in trials { expect trial.has(:blink(3)) == (250 < trial.delays[0] < 550) }
  blinks = trials.count(trial => 250 < trial.delays[0] < 550)
  expect blinks > 0 and causes(trials).has(Cause { problem: :blink(3), trials: blinks })
}

test "the delays reach both ends of a request's range" {
  seats = try_all(check_in, 1).map(trial => trial.delays[1])
  expect seats.any(delay => delay < 200) and seats.any(delay => delay > 3000)
}

test "a request's delays depend on the seed, and not on the other requests" {
  offers = try_all(check_in, 1).map(trial => trial.delays[2])
  alone = Design(requests: [check_in.requests[2]])
  expect try_all(alone, 1).map(trial => trial.delays[0]) == offers
  expect try_all(alone, 2).map(trial => trial.delays[0]) != offers
}

test "a trial that has a problem twice counts once" {
  shove = Finding { problem: :shift(2, 1), from: 0, until: 9 }
  blink = Finding { ..shove, problem: :blink(1) }
  trials = [
    Trial { number: 1, delays: [], findings: [shove, shove, blink], errors: [], counts: [] },
    Trial { number: 2, delays: [], findings: [blink], errors: [], counts: [] },
  ]

  expect causes(trials).map(it => (it.problem, it.trials)) == [(:blink(1), 2), (:shift(2, 1), 1)]
}

test "a fix rules out its problem" (sketch: Sketch) {
  screen = sketch.design(checks: Checks { blink: 5, aim: 8 })
  for found in findings.find(replay.play(screen, sketch.delays()), screen.checks) {
    var mended = copy screen
    fix(edit mended, found.problem)
    left = findings.find(replay.play(mended, sketch.delays()), screen.checks)
    expect left.all(it => it.problem != found.problem)
  }
}

test "a fix changes its one setting, and nothing else" (sketch: Sketch, id: SmallId) {
  screen = sketch.design(checks: Checks { blink: 13 })
  for problem in [Problem.blink(id), :error_flash(9, id), :shift(9, id)] {
    var mended = copy screen
    fix(edit mended, problem)
    expect mended.checks == screen.checks
    expect mended.requests == screen.requests.map(it => Request {
      ..it,
      allows_late: it.allows_late and problem != :error_flash(9, it.id),
    })

    for i, block in screen.blocks {
      var wanted = copy block
      if problem == :shift(9, block.id) { wanted.keeps_space = true }
      if problem == :blink(block.id) and edit wanted.placeholder is some(it) { it.minimum = 13 }
      expect mended.blocks[i] == wanted
    }
  }
}

test "two requests that are alike aren't slow in just the same trials" {
  twins = Design(requests: [check_in.requests[0], Request { ..check_in.requests[0], id: 2 }])
  expect try_all(twins, 1).count(trial => trial.delays[0] < 400 and trial.delays[1] > 800) > 10
}

// Tries the taps of a button's range one by one, each as the only tap on a button with no range.
fn telling_tap(screen: Design, delays: [Ms], button: Block) -> Ms? {
  range = button.tap_range else return button.tap_after
  var first_caught: Ms? = none
  for time in range.earliest..=range.latest {
    var single = copy screen
    single.change_block(button.id, it => it = Block { ..button, tap_after: time, tap_range: none })
    run = Run(single, delays)
    if run.taps.any(tap => screen.blocks[tap.button].id == button.id and tap.is_miss()) {
      return time
    }

    is_caught = run.findings.any(it => it.problem.is_shift() and it.problem.block() == button.id)
    if is_caught and first_caught is none { first_caught = time }
  }

  first_caught else button.tap_after
}

test "replaying sets the delays, and each range's tap to its first miss or else its first caught" {
  var rng = random.new(1), moved = 0
  for _ in 0..500 {
    screen = samples.busy(edit rng).design(checks: Checks { blink: 4, aim: 3 })
    delays = samples.busy(edit rng).delays()
    var replayed = copy screen
    make_own(edit replayed, delays)
    expect replayed.checks == screen.checks
    expect replayed.requests
      == List.filled_by(3, i => Request { ..screen.requests[i], delay: delays[i] })
    expect replayed.blocks
      == screen.blocks.map(it => Block { ..it, tap_after: telling_tap(screen, delays, it) })
    if replayed.blocks != screen.blocks { moved += 1 }
  }

  expect moved > 100
}
