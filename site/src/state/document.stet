// The design that's being edited, which is saved in the browser, and its history.
import storage
import extra/undo
import ../rules/design { Design, Ms }
import ../rules/examples
import ../rules/knobs { Knob }
import ../rules/reader { read_design }
import ./earlier

const storage_key = "design"

// Undo mustn't erase what another tab has done, so a change from there clears the history.
live store = storage.slot(
  storage_key,
  examples.check_in,
  from_text: read_design,
  on.outside_change: forget_history(),
)

// What the browser had before this tab's saves began to fail.
var last_stored: Text? = none

// This tab's screen, while saving it would erase another tab's that the browser can't keep.
var withheld: Design? = none

var history = undo.History<Design>.new()

// The control that made the latest change, for a moment after it did.
var last_source: Text? = none

// A drag in progress. It's laid over the saved design, so canceling it leaves nothing to undo.
var preview: (Knob, Ms)? = none

pub live saved = @withheld else @store.value
pub live design = with_preview(@saved, @preview)
pub live is_unreadable = @store.is_unreadable
pub live is_withheld = @withheld is not none
pub live can_undo = @history.can_undo()
pub live can_redo = @history.can_redo()

fn with_preview(take base: Design, dragged: (Knob, Ms)?) -> Design {
  if dragged is some((knob, value)) { knob.set(edit base, value) }
  base
}

pub fn set_preview(dragged: (Knob, Ms)?) { @preview = dragged }

// Changes that come quickly from one `source`, such as the letters of a name, are undone together.
pub fn change(make_change: fn(edit Design), source: Text? = none) {
  var next = copy @saved
  make_change(edit next)
  if next == @saved { return }

  if source is none or source != @last_source { @history.record(@saved) }
  remember_source(source)
  save(next)
}

fn save(screen: Design) {
  if saved_meanwhile() is some(other) and other != screen and not earlier.keep(other) {
    @withheld = screen
  } else {
    overwrite(screen)
  }
}

fn overwrite(screen: Design) {
  @withheld = none
  if not @store.has_failed { @last_stored = Storage.get(:local, storage_key) }
  @store.set(screen)
}

// After a failed save, this tab goes on showing its own screen while another tab may save a second.
fn saved_meanwhile() -> Design? {
  if not @store.has_failed { return none }
  stored = try Storage.get(:local, storage_key)
  if stored == @last_stored { none } else { read_design(stored) }
}

// What opening a screen would replace. That's the latest one, even if this tab hasn't heard of it.
pub fn at_stake() -> List<Design> {
  @store.read_again()
  if saved_meanwhile() is some(other) { [other, @saved] } else { [@saved] }
}

// Opens a screen as a step of its own, and returns whether the browser has saved it. The caller has
// kept what's at stake, or been told that it may go.
pub fn open(screen: Design) -> Bool {
  @history.record(@saved)
  @last_source = none
  overwrite(screen)
  not @store.has_failed
}

action remember_source(source: Text?) {
  restart if running

  @last_source = source
  await sleep(1s)
  @last_source = none
}

pub fn step_back() {
  undone = copy @saved
  var before = copy @saved
  if @history.undo(edit before) {
    save(before)
    earlier.put_back(undone)
  }

  @last_source = none
}

pub fn step_forward() {
  var later = copy @saved
  if @history.redo(edit later) { save(later) }
  @last_source = none
}

fn forget_history() {
  @history.clear()
  @last_source = none
}
