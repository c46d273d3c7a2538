// One replay of a design, with all that the page has to say about it.
import ./design { Design, Id, Ms }
import ./findings { Finding }
import ./replay { Replay }
import ./taps { Tap }

pub data Run { delays: List<Ms>, played: Replay, taps: List<Tap>, findings: List<Finding> }

pub fn Run.new(design: Design, delays: [Ms]) -> Run {
  played = replay.play(design, delays)
  Run {
    delays,
    taps: taps.all(played.lanes, design.checks),
    findings: findings.find(played, design.checks),
    played,
  }
}

// The last moment at which a block changes, a response arrives or a button is tapped.
pub fn Run.ends_at(self) -> Int {
  var end = @played.settles_at()
  for tap in @taps { end = max(end, tap.at) }
  for i, exchange in @played.exchanges {
    end = max(end, (exchange.sent else continue) + @delays[i])
  }

  end
}

pub fn Run.flickers(self, block: Id, time: Int) -> Bool {
  @findings.any(
    it => not it.problem.is_shift() and it.problem.block() == block and it.from <= time < it.until
  )
}

// Which of its three response times each request takes.
pub type Pace = fast | own | slow

pub fn Pace.run(self, design: Design) -> Run {
  delays = design.requests.map(request => match self {
    :fast => request.fast
    :own => request.delay
    :slow => request.slow
  })

  Run(design, delays)
}
