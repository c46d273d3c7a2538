// The screen that's being edited. Each change to it is a step of Undo, and is saved.
import ../rules/design { Design }
import ./earlier
import ./entry
import ./history
import ./preview
import ./saving

// The screen as of the last finished edit, and the same with any drag that's in progress.
pub live committed = saving.screen
pub live design = preview.laid_over(@committed)

// An edit has to come after any entry that's being typed, or the entry would be lost or would undo
// it. Use this for any control that can be worked while a field keeps the focus, as all that a
// finger drags can. Add a new drag to the list in entry.tests too.
pub fn change_after_entry(make_change: fn(edit Design), source: Text? = none) {
  await entry.finish()
  change_now(make_change, source: source)
}

// This is only for an edit that no entry can be waiting on: a field's own, or that of a click or a
// key that has moved the focus. `source` names a control whose quick edits are undone together.
pub fn change_now(make_change: fn(edit Design), source: Text? = none) {
  var next = copy @committed
  make_change(edit next)
  if next == @committed { return }

  history.record(@committed, source: source)
  saving.save(next)
}

// Opens a screen for which `saving.make_way_for` has made way.
pub fn open(screen: Design, is_listed: Bool) {
  if screen == @committed and not is_listed { return }
  history.record(@committed)

  // Until it's stored as the open screen, the list has the only lasting copy.
  is_stored = saving.overwrite(screen)
  if is_listed and is_stored { earlier.take_off(screen) }
}

pub fn step_back() {
  undone = copy @committed
  saving.save(history.step_back(undone) else return)
  earlier.put_back(undone)
}

pub fn step_forward() { saving.save(history.step_forward(@committed) else return) }
