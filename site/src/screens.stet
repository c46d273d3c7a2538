// Starts another screen, opens an earlier one or a file, or saves this one to a file.
import browser
import icons { Icon }
import json
import locale
import uploads
import widgets/menus
import widgets/toasts
import ./rules/design { Design }
import ./rules/examples
import ./rules/reader { read_file }
import ./state/document
import ./state/earlier
import ./state/playback
import ./state/saving

action start_from(screen: Design, is_listed: Bool = false) {
  queue if running

  if not await saving.make_way_for(screen, is_listed) { return }
  if screen != document.committed { toasts.show("Undo brings back the screen that you had.") }
  playback.show_poster()
  document.open(screen, is_listed)
}

action open_file(file: File) {
  queue if running

  text = await Files.read_text(file) else return refuse("It can't be read as text")
  screen = read_file(text) catch e {
    // The error's own text is for logs, and leaves out a name that came from the file.
    return refuse(if e.path.is_empty() { "It {e.reason}" } else { "At \"{e.path}\": {e.reason}" })
  }

  start_from(screen)
}

fn refuse(reason: Str) {
  toasts.show("That file isn't a screen saved from this page. {reason}", kind: :error, duration: 8s)
}

fn download() {
  Files.download(File([json.encode(document.committed)], "kiosk-screen.json"))
}

pub view ScreenButtons() {
  <menus.Menu class="ghost">
    view label() { <Icon name={icons.file_plus}/> "New" }
    <menus.MenuItem on.click={start_from(examples.blank)}>"Blank screen"</menus.MenuItem>
    <menus.MenuItem on.click={start_from(examples.check_in)}>"Check-in example"</menus.MenuItem>
    <menus.MenuItem on.click={start_from(examples.bag_drop)}>"Bag drop example"</menus.MenuItem>
    if not earlier.listed.is_empty() { <EarlierScreens/> }
  </menus.Menu>
  <uploads.FileButton
    class="ghost"
    accept=".json"
    multiple={false}
    on.files={for file in value { open_file(file) }}
  >
    <Icon name={icons.folder_open}/>"Open"
  </uploads.FileButton>
  <button class="ghost" on.click={download()}><Icon name={icons.download}/>"Export"</button>
}

view EarlierScreens() {
  <div class="earlier-screens" role="group" aria-label="Earlier screens">
    <small aria-hidden="true">"Earlier screens, and when they were replaced"</small>
    for i, kept in earlier.listed key i {
      <menus.MenuItem class="earlier" on.click={start_from(kept.screen, is_listed: true)}>
        <span>{kept.screen.blocks.first()?.name else "Screen with no blocks"}</span>
        <small>{locale.date_time(kept.replaced_at, time_style: :medium)}</small>
      </menus.MenuItem>
    }
  </div>
}
