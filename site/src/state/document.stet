// The screen that's being edited. Each change to it is a step of Undo, and is saved.
import ../rules/design { Design }
import ./earlier
import ./history
import ./preview
import ./saving

// The screen as of the last finished edit, and the same with any drag that's in progress.
pub live committed = saving.screen
pub live design = preview.laid_over(@committed)

// `source` names a control whose quick edits are undone together.
pub fn change(make_change: fn(edit Design), source: Text? = none) {
  var next = copy @committed
  make_change(edit next)
  if next == @committed { return }

  history.record(@committed, source: source)
  saving.save(next)
}

// Opens a screen for which `saving.make_way_for` has made way.
pub fn open(screen: Design, is_listed: Bool) {
  if screen == @committed and not is_listed { return }
  history.record(@committed)

  // Until it's stored as the open screen, the list has the only lasting copy.
  is_stored = saving.overwrite(screen)
  if is_listed and is_stored { earlier.take_off(screen) }
}

pub fn step_back() {
  undone = copy @committed
  saving.save(history.step_back(undone) else return)
  earlier.put_back(undone)
}

pub fn step_forward() { saving.save(history.step_forward(@committed) else return) }
