// Compares `play` with a kiosk that's written the plain way. It lives through each millisecond in
// turn, and knows nothing of the future.
import random
import ./design { Id }
import ./outcome { Timeout }
import ./samples { Sketch, horizon }

// `timeout` is the first of its own, or of a request that it follows.
data Call { sent: Int? = none, answered: Int? = none, timeout: Timeout? = none }

fn tick_calls(edit calls: Map<Id, Call>, design: Design, now: Int) {
  for request in design.requests {
    before = if request.after is some(id) { copy calls[id] } else { Call { answered: 0 } }
    edit call = calls[request.id]
    if call.timeout is none { call.timeout = before.timeout }
    if before.answered == now - request.pause { call.sent = now }

    age = now - (call.sent else continue)
    if age == request.delay and (age <= request.timeout or request.allows_late) {
      call.answered = now
    }

    if age == request.timeout and call.answered is none and call.timeout is none {
      call.timeout = Timeout { at: now, request: request.id }
    }
  }
}

fn tick_block(phase: Phase, block: Block, calls: Map<Id, Call>, now: Int) -> Phase {
  is_held = block.placeholder is some(it) and now - it.delay < it.minimum
  if phase == :placeholder and is_held { return phase }
  if block.needs.all(id => calls[id].answered is not none) { return :content }
  if block.needs.any(id => calls[id].timeout is not none) { return :error }
  if block.placeholder?.delay == now { :placeholder } else { phase }
}

fn expect_as_ticked(sketch: Sketch) {
  screen = sketch.design()
  played = play(screen, sketch.delays())
  var calls = Map.of(screen.requests, request => (request.id, Call {}))
  var phases = List.filled(screen.blocks.size, Phase.blank)
  var last_change = 0

  for now in 0..horizon {
    tick_calls(edit calls, screen, now)
    for i, block in screen.blocks {
      next = tick_block(phases[i], block, calls, now)
      if next != phases[i] { last_change = now }
      phases[i] = next
    }

    expect played.lanes.map(lane => lane.phase_at(now)) == phases
  }

  expect played.exchanges.map(it => it.sent) == screen.requests.map(it => calls[it.id].sent)
  expect played.settles_at() == last_change
  var errors = List<Id>()
  for i, block in screen.blocks {
    if phases[i] == :error { errors.push(block.id) }
  }

  expect played.lasting_errors() == errors
  for lane in played.lanes {
    timeouts = screen.requests.filter_map(request => if lane.block.needs.has(request.id) {
      calls[request.id].timeout
    } else {
      none
    })

    expect lane.wait.timeout() == timeouts.min_by(timeout => timeout.at)
  }
}

test "a replay agrees at every millisecond with a kiosk that ticks" (sketch: Sketch) {
  expect_as_ticked(sketch)
}

test "so does that of a busy screen" {
  var rng = random.new(2)
  for _ in 0..1000 { expect_as_ticked(samples.busy(edit rng)) }
}
