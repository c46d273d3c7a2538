// Compares `play` with a kiosk that's written the plain way. It lives through each millisecond in
// turn, and knows nothing of the future.
import random
import ./design { Id, Placeholder, Request }
import ./outcome { Timeout }
import ./samples { Sketch, horizon }

// `timeout` is the first of its own, or of a request that it follows.
data Call { sent: Int? = none, answered: Int? = none, timeout: Timeout? = none }

fn tick_calls(edit calls: Map<Id, Call>, design: Design, now: Int) {
  for request in design.requests {
    before = if request.after is some(id) { copy calls[id] } else { Call { answered: 0 } }
    edit call = calls[request.id]
    if call.timeout is none { call.timeout = before.timeout }
    if before.answered == now - request.pause { call.sent = now }

    age = now - (call.sent else continue)
    if age == request.delay and (age <= request.timeout or request.allows_late) {
      call.answered = now
    }

    if age == request.timeout and call.answered is none and call.timeout is none {
      call.timeout = Timeout { at: now, request: request.id }
    }
  }
}

fn has_timed_out(block: Block, calls: Map<Id, Call>) -> Bool {
  block.needs.any(id => calls[id].timeout is not none)
}

fn tick_block(phase: Phase, block: Block, calls: Map<Id, Call>, now: Int, may_show: Bool) -> Phase {
  is_held = block.placeholder is some(it) and now - it.delay < it.minimum
  if phase == :placeholder and is_held { return phase }
  if may_show and block.needs.all(id => calls[id].answered is not none) { return :content }
  if has_timed_out(block, calls) { return :error }
  if block.placeholder?.delay == now { :placeholder } else { phase }
}

// A block may show its content once every other in its group can, or has dropped out.
fn tick_blocks(phases: [Phase], blocks: [Block], calls: Map<Id, Call>, now: Int) -> List<Phase> {
  group_of = List.filled_by(blocks.size, i => blocks[1..i + 1].count(it => not it.joins_above))
  var waiting_groups = Set<Int>()
  for i, block in blocks {
    can_show = tick_block(phases[i], block, calls, now, true) == :content
    if not can_show and not has_timed_out(block, calls) { _ = waiting_groups.add(group_of[i]) }
  }

  List.filled_by(blocks.size, i => {
    may_show = has_timed_out(blocks[i], calls) or not waiting_groups.has(group_of[i])
    tick_block(phases[i], blocks[i], calls, now, may_show)
  })
}

fn expect_as_ticked(sketch: Sketch) {
  screen = sketch.design()
  played = play(screen, sketch.delays())
  var calls = Map.of(screen.requests, request => (request.id, Call {}))
  var phases = List.filled(screen.blocks.size, Phase.blank)
  var last_change = 0

  for now in 0..horizon {
    tick_calls(edit calls, screen, now)
    next = tick_blocks(phases, screen.blocks, calls, now)
    if next != phases { last_change = now }
    phases = next
    expect played.lanes.map(lane => lane.phase_at(now)) == phases
  }

  expect played.exchanges.map(it => it.sent) == screen.requests.map(it => calls[it.id].sent)
  expect played.settles_at() == last_change
  var errors = List<Id>()
  for i, block in screen.blocks {
    if phases[i] == :error { errors.push(block.id) }
  }

  expect played.lasting_errors() == errors
  for lane in played.lanes {
    timeouts = screen.requests.filter_map(request => if lane.block.needs.has(request.id) {
      calls[request.id].timeout
    } else {
      none
    })

    expect lane.wait.timeout() == timeouts.min_by(timeout => timeout.at)
  }
}

test "a replay agrees at every millisecond with a kiosk that ticks" (sketch: Sketch) {
  expect_as_ticked(sketch)
}

test "a busy screen's replay agrees with a kiosk that ticks" {
  var rng = random.new(2)
  for _ in 0..1000 { expect_as_ticked(samples.busy(edit rng)) }
}

test "the replay of a screen with groups agrees with a kiosk that ticks" {
  var rng = random.new(3)
  for _ in 0..1000 { expect_as_ticked(samples.grouped(edit rng)) }
}

const quick = Request { id: 1, name: "Quick", delay: 100, fast: 0, slow: 900, timeout: 500 }
const late = Request { ..quick, id: 2, delay: 900 }

fn member(needs: [Id], delay: Ms = 60_000, minimum: Ms = 0) -> Block {
  placeholder = Placeholder { style: :spinner, delay, minimum }
  Block { id: 0, name: "Member", kind: :notice, height: 56, needs, placeholder, joins_above: true }
}

// When each of a group's blocks begins to show what.
fn stories(members: [Block]) -> List<Text> {
  blocks = List.filled_by(members.size, id => Block { ..members[id], id })
  play(Design(requests: [quick, late], blocks: blocks), [quick.delay, late.delay]).lanes
    .map(lane => lane.schedule.spells().map(it => "{it.phase.name} {it.from}").join(", "))
}

test "a placeholder that appears while another holds the group holds it in turn" {
  expect stories([
    member([], delay: 600, minimum: 1000),
    member([], delay: 399, minimum: 201),
    member([1], delay: 50, minimum: 350),
  ]) == ["content 600", "placeholder 399, content 600", "placeholder 50, content 600"]
}

test "24 placeholders can each hold the group until the one above has appeared" {
  expect stories(List.filled_by(24, i => member([1], delay: (23 - i) * 1000, minimum: 1001)))
    == List.filled_by(24, i => "placeholder {(23 - i) * 1000}, content 24001")
}

test "a group waits for a block's timeout, and not for its placeholder or its error" {
  expect stories([member([1]), member([2], delay: 400, minimum: 300), member([])])
    == ["content 500", "placeholder 400, error 700", "content 500"]
}

test "the group doesn't hold back a block that has dropped out" {
  expect stories([member([2]), member([], delay: 0, minimum: 2000)])
    == ["error 500", "placeholder 0, content 2000"]
}
