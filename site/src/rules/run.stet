// One replay of a design, with all that the page has to say about it.
import ./design { Checks, Design, Id, Ms }
import ./findings { Finding }
import ./misses { Tally }
import ./replay { Lane, Replay }
import ./sight
import ./taps { Tap }

part proofs/run

// `taps` has only your taps, which are played. The findings and the tallies are of all of them.
pub data Run {
  delays: List<Ms>,
  played: Replay,
  taps: List<Tap>,
  findings: List<Finding>,
  tallies: List<Tally>,
}

pub fn Run.new(design: Design, delays: [Ms]) -> Run {
  claim result.delays == delays and result.played == replay.play(design, delays)
  claim sight.is_true_report(result.played.lanes, design.checks, result.findings)
  claim result.taps == taps.all(result.played.lanes, design.checks)

  claim result.tallies == misses.all(result.played.lanes, design.checks)

  // The harm is a tap that misses its button in a run that's called steady.
  claim every tap in result.taps {
    tap.hit == tap.button or is_shifted(design.blocks[tap.button].id, result.findings)
  }

  played = replay.play(design, delays)
  (tapped, found) = (taps.all(played.lanes, design.checks), findings.find(played, design.checks))
  prove every tap in tapped {
    tap.hit == tap.button or is_shifted(played.lanes[tap.button].block.id, found)
  } by {
    miss_is_reported(played.lanes, design.checks, tap, found)
  }

  tallies = misses.all(played.lanes, design.checks)
  Run { delays, played, taps: tapped, findings: found, tallies }
}

// The last moment at which a block changes, a response arrives or your tap lands.
pub fn Run.ends_at(self) -> Int {
  var end = @played.settles_at()
  for tap in @taps { end = max(end, tap.at) }
  for i, exchange in @played.exchanges {
    end = max(end, (exchange.sent else continue) + @delays[i])
  }

  end
}

pub fn Run.flickers(self, block: Id, time: Int) -> Bool {
  @findings.any(
    it => not it.problem.is_shift() and it.problem.block() == block and it.from <= time < it.until
  )
}

// The earliest tap in this button's range that a move catches.
pub fn Run.first_caught(self, button: Id) -> Ms? {
  @findings.filter(it => it.problem.block() == button).filter_map(it => it.caught?.earliest).min()
}

// Which of its three response times each request takes.
pub type Pace = fast | own | slow

pub fn Pace.run(self, design: Design) -> Run {
  delays = design.requests.map(request => match self {
    :fast => request.fast
    :own => request.delay
    :slow => request.slow
  })

  Run(design, delays)
}

spec fn is_shifted(button: Id, all: [Finding]) -> Bool {
  any found in all { found.problem is :shift(moved, _) and moved == button }
}
