// The design that's being edited.
import ../rules/design { Design, Ms }
import ../rules/examples
import ../rules/knobs { Knob }

pub var saved = examples.check_in

// A drag in progress. It's laid over the saved design, so canceling it leaves nothing to undo.
var preview: (Knob, Ms)? = none

pub live design = with_preview(@saved, @preview)

fn with_preview(take base: Design, dragged: (Knob, Ms)?) -> Design {
  if dragged is some((knob, value)) { knob.set(edit base, value) }
  base
}

pub fn set_preview(dragged: (Knob, Ms)?) { @preview = dragged }

pub fn change(make_change: fn(edit Design)) { make_change(edit @saved) }
