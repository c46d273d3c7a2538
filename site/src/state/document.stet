// The design that's being edited.
import ../rules/examples

pub live design = examples.check_in
