// A handle's drag in progress. It's only laid over the screen, so canceling it leaves nothing to
// undo or save.
import ../rules/design { Design, Ms }
import ../rules/knobs { Knob }

var dragged: (Knob, Ms)? = none

pub fn show(knob: Knob, value: Ms) { @dragged = (knob, value) }

pub fn clear() { @dragged = none }

pub fn laid_over(take screen: Design) -> Design {
  if @dragged is some((knob, value)) { knob.set(edit screen, value) }
  screen
}
