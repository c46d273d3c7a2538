// Decides what one block shows at each moment.
import ./design { Placeholder }
import ./outcome { Outcome }

// A block goes through these in order, and may skip any of them.
pub type Phase = blank | placeholder | error | content

// When each phase begins. One that's skipped begins at the same moment as the next.
pub type Schedule {
  pub readonly placeholder_at: Int,
  pub readonly error_at: Int,
  pub readonly content_at: Int?,
}
  claim @placeholder_at <= @error_at
  claim if @content_at is some(at) { @error_at <= at }

pub fn Schedule.new(placeholder: Placeholder?, wait: Outcome) -> Schedule {
  var placeholder_at = wait.wait_ends(), error_at = wait.wait_ends()
  if placeholder is some(shown) and shown.delay < wait.wait_ends() {
    placeholder_at = shown.delay
    error_at = max(error_at, shown.delay + shown.minimum)
  }

  Schedule { placeholder_at, error_at, content_at: wait.ready_at().map(at => max(at, error_at)) }
}

pub fn Schedule.phase_at(self, time: Int) -> Phase {
  claim (result == :content) == (@content_at is some(at) and at <= time)

  if time < @placeholder_at { return :blank }
  if time < @error_at { return :placeholder }
  if @content_at is some(at) and at <= time { :content } else { :error }
}

// The first moment after `time` at which the phase may change.
pub fn Schedule.next_change(self, time: Int) -> Int? {
  if time < @placeholder_at { return @placeholder_at }
  if time < @error_at { return @error_at }
  if @content_at is some(at) and time < at { at } else { none }
}

// A stretch of time that a block spends in one phase. The last one has no end.
pub data Spell { key phase: Phase, from: Int, until: Int? }

pub fn Spell.covers(self, time: Int) -> Bool {
  if @until is some(end) { @from <= time < end } else { @from <= time }
}

// The spells in which the block shows something, in order.
pub fn Schedule.spells(self) -> List<Spell> {
  claim every spell in result {
    every time: Int { spell.covers(time) == (@phase_at(time) == spell.phase) }
  }

  claim every time: Int {
    @phase_at(time) == :blank or result.any(spell => spell.covers(time))
  }

  claim every time: Int {
    if time > Int.min_value() and @phase_at(time) != @phase_at(time - 1) {
      any spell in result { spell.from == time }
    }
  }

  var spells = List<Spell>()
  if @placeholder_at < @error_at {
    spells.push(Spell { phase: :placeholder, from: @placeholder_at, until: @error_at })
  }

  if @content_at != @error_at {
    spells.push(Spell { phase: :error, from: @error_at, until: @content_at })
  }

  if @content_at is some(at) {
    spells.push(Spell { phase: :content, from: at, until: none })
  }

  spells
}
