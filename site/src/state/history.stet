// The steps that Undo and Redo go through. A burst of edits is one step.
import extra/undo
import ../rules/design { Design }

var steps = undo.History<Design>.new()

// The control that made the latest edit, for a moment after it did.
var last_source: Text? = none

pub live can_undo = @steps.can_undo()
pub live can_redo = @steps.can_redo()

// Edits that come quickly from one `source`, such as the nudges of a handle, are undone together.
pub fn record(before: Design, source: Text? = none) {
  if source is none or source != @last_source { @steps.record(before) }
  remember_source(source)
}

action remember_source(source: Text?) {
  restart if running

  @last_source = source
  await sleep(1s)
  @last_source = none
}

// Returns the screen as it was a step ago, if there's a step to undo.
pub fn step_back(take screen: Design) -> Design? {
  @last_source = none
  if @steps.undo(edit screen) { screen } else { none }
}

pub fn step_forward(take screen: Design) -> Design? {
  @last_source = none
  if @steps.redo(edit screen) { screen } else { none }
}

pub fn forget() {
  @steps.clear()
  @last_source = none
}
