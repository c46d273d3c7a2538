import ./design { TapRange }
import ./misses { Miss, Tally }

fn trial_of(tallies: [Tally]) -> Trial {
  Trial { number: 1, delays: [], findings: [], errors: [], counts: tallies.map(it => it.count()) }
}

// Of its 100 taps, so many hit each of these.
fn tally_of(button: Size, hits: [(Size?, Int)]) -> Tally {
  var missed = List<Miss>(), earliest = 0
  for (hit, count) in hits {
    missed.push(Miss { earliest, latest: earliest + count - 1, hit })
    earliest += count
  }

  Tally { button, tried: TapRange { earliest: 0, latest: 99 }, misses: missed }
}

test "a button's misses are split commonest first, and ties go from the top down, nothing last" {
  trials = [
    trial_of([tally_of(1, [(0, 50)]), tally_of(3, [(none, 5), (23, 5), (4, 2), (2, 1)])]),
    trial_of([tally_of(1, [])]),
    trial_of([tally_of(3, [(4, 4), (0, 3), (1, 1), (0, 2)])]),
  ]

  summary = of_button(trials, 3) else panic("it was tapped")
  expect summary.runs == 2 and summary.missed == Share { part: 23, whole: 200 }
  expect summary.hits.map(it => (it.block, it.share.part))
    == [(4, 6), (0, 5), (23, 5), (none, 5), (1, 1), (2, 1)]
  expect summary.hits.all(it => it.share.whole == 200)
  expect of_button(trials, 2) is none
}

test "a run's share is of all its taps, so a button that's tried once weighs little" {
  once = TapRange { earliest: 7, latest: 7 }
  missed_once = Tally {
    button: 2,
    tried: once,
    misses: [Miss { earliest: 7, latest: 7, hit: none }],
  }

  expect of_trial(trial_of([tally_of(1, [(0, 9)]), missed_once])) == Share { part: 10, whole: 101 }
  expect of_trial(trial_of([])) is none
}
