// The earlier screens, which are saved in the browser for all of its tabs.
import json
import storage
import widgets/toasts
import ../rules/design { Design }
import ../rules/examples
import ../rules/earlier_screens { EarlierScreens }

const storage_key = "earlier"

// This only reads. A slot goes on showing a change that it couldn't save, but a screen mustn't be
// listed unless it's safe.
live store = storage.slot(storage_key, EarlierScreens())

// The screens that this tab has taken off the list.
var taken = List<Design>()

pub live listed = @store.value.kept

// Returns false, and leaves the list as it was, if the browser can't keep the screen.
pub fn keep(screen: Design, chosen: Design? = none) -> Bool {
  if screen == examples.blank or screen == examples.check_in or screen == examples.bag_drop {
    return true
  }

  now = Clock.now()
  change(it => it.keep(screen, now, chosen))
}

// If this can't be saved the screen stays listed, which loses nothing.
pub fn take_off(screen: Design) {
  if change(it => it.remove(screen)) { @taken.push(screen) }
}

// Once its choice is undone, a screen would be neither open nor listed.
pub fn put_back(undone: Design) {
  if @taken.has(undone) and not keep(undone) {
    toasts.show("This browser couldn't keep that screen. Redo brings it back.", kind: :warning)
  }
}

fn change(make_change: fn(edit EarlierScreens)) -> Bool {
  var latest = EarlierScreens()
  if Storage.get(:local, storage_key) is some(text) {
    if json.try_decode<EarlierScreens>(text) is some(saved) {
      latest = saved
    } else if not Storage.set(:local, "{storage_key}.unread", text) {
      // A list that can't be read is set aside, as a slot would do, or else left alone.
      return false
    }
  }

  make_change(edit latest)
  Storage.set(:local, storage_key, json.encode(latest))
}
