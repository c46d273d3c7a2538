// Saves this tab's screen in the browser, without erasing one that another tab has saved.
//
// While saves succeed, every tab shows the stored screen, so an edit writes over only what its
// designer was looking at. But a tab whose save has failed goes on showing its own screen, and
// another tab may then store one that this tab never shows. That's the *unseen* screen.
//
// Only `overwrite` stores a screen, and app.stet claims that there are just two ways to it.
// - An edit, Undo or Redo goes through `save`, which first keeps any unseen screen among the
//   earlier screens. If it can't, it stores nothing.
// - New and Open go through `make_way_for`, which keeps any unseen screen and this tab's own. If it
//   can't, it asks before they're lost.
import storage
import widgets/dialog
import ../rules/design { Design }
import ../rules/examples
import ../rules/reader { read_design }
import ./earlier
import ./history

const storage_key = "design"

// Undo mustn't erase what another tab has done, so a change from there clears the history.
live store = storage.slot(
  storage_key,
  examples.check_in,
  from_text: read_design,
  on.outside_change: history.forget(),
)

// What was stored when this tab's saves began to fail. Anything else there is another tab's.
var stored_before_failure: Text? = none

// This tab's screen, while storing it would erase an unseen one that the browser can't keep.
var withheld: Design? = none

// This tab's screen, whether or not it could be stored.
pub live screen = @withheld else @store.value
pub live is_withheld = @withheld is not none
pub live is_unreadable = @store.is_unreadable

fn unseen_screen() -> Design? {
  if not @store.has_failed { return none }
  stored = try Storage.get(:local, storage_key)
  if stored == @stored_before_failure { none } else { read_design(stored) }
}

pub fn save(edited: Design) {
  if unseen_screen() is some(unseen) and unseen != edited and not earlier.keep(unseen) {
    @withheld = edited
  } else {
    overwrite(edited)
  }
}

// Returns true once each screen that `opened` would replace has been kept, or else given up by the
// designer. `is_listed` says that it's being chosen from the earlier screens.
pub fn make_way_for(opened: Design, is_listed: Bool) -> Bool {
  chosen = if is_listed { some(copy opened) } else { none }

  // Another tab may edit the screen while the question is open, and the answer wasn't about that.
  var given_up = List<Design>()
  loop {
    // This tab may not yet have heard of the latest screen.
    @store.read_again()
    at_stake: List<Design> = if unseen_screen() is some(unseen) {
      [unseen, @screen]
    } else {
      [@screen]
    }

    replaced = at_stake.filter(it => it != opened)
    if replaced.all(it => given_up.has(it) or earlier.keep(it, chosen: chosen)) { return true }
    if not await agrees_to_lose_screen() { return false }
    given_up = replaced
  }
}

fn agrees_to_lose_screen() -> Bool {
  await dialog.confirm(
    "Replace this screen without keeping it?",
    detail: "This browser can't keep it, perhaps because its storage is full. To keep it in a file, cancel and choose Export.",
    accept: "Replace",
    is_destructive: true,
  )
}

// Makes this the tab's screen, and returns whether the browser has stored it.
pub fn overwrite(next: Design) -> ignorable Bool {
  @withheld = none
  if not @store.has_failed { @stored_before_failure = Storage.get(:local, storage_key) }
  @store.set(next)
  not @store.has_failed
}
