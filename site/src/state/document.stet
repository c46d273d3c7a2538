// The design that's being edited, which is saved in the browser, and its history.
import storage
import ../rules/design { Design }
import ../rules/examples
import ../rules/reader { read_design }
import ./earlier
import ./history
import ./preview

const storage_key = "design"

// Undo mustn't erase what another tab has done, so a change from there clears the history.
live store = storage.slot(
  storage_key,
  examples.check_in,
  from_text: read_design,
  on.outside_change: history.forget(),
)

// What the browser had before this tab's saves began to fail.
var last_stored: Text? = none

// This tab's screen, while saving it would erase another tab's that the browser can't keep.
var withheld: Design? = none

pub live saved = @withheld else @store.value
pub live design = preview.laid_over(@saved)
pub live is_unreadable = @store.is_unreadable
pub live is_withheld = @withheld is not none

// `source` names a control whose quick edits are undone together.
pub fn change(make_change: fn(edit Design), source: Text? = none) {
  var next = copy @saved
  make_change(edit next)
  if next == @saved { return }

  history.record(@saved, source: source)
  save(next)
}

fn save(screen: Design) {
  if saved_meanwhile() is some(other) and other != screen and not earlier.keep(other) {
    @withheld = screen
  } else {
    overwrite(screen)
  }
}

fn overwrite(screen: Design) {
  @withheld = none
  if not @store.has_failed { @last_stored = Storage.get(:local, storage_key) }
  @store.set(screen)
}

// After a failed save, this tab goes on showing its own screen while another tab may save a second.
fn saved_meanwhile() -> Design? {
  if not @store.has_failed { return none }
  stored = try Storage.get(:local, storage_key)
  if stored == @last_stored { none } else { read_design(stored) }
}

// What opening a screen would replace. That's the latest one, even if this tab hasn't heard of it.
pub fn at_stake() -> List<Design> {
  @store.read_again()
  if saved_meanwhile() is some(other) { [other, @saved] } else { [@saved] }
}

// Opens a screen as a step of its own, and returns whether the browser has saved it. The caller has
// kept what's at stake, or been told that it may go.
pub fn open(screen: Design) -> Bool {
  history.record(@saved)
  overwrite(screen)
  not @store.has_failed
}

pub fn step_back() {
  undone = copy @saved
  save(history.step_back(undone) else return)
  earlier.put_back(undone)
}

pub fn step_forward() { save(history.step_forward(@saved) else return) }
