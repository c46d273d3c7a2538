// Starts another screen, opens one from a file, or saves this one to a file.
import browser
import icons { Icon }
import json
import uploads
import widgets/menus
import widgets/toasts
import ./rules/design { Design }
import ./rules/examples
import ./rules/reader { read_design }
import ./state/document
import ./state/playback

fn start_from(screen: Design) {
  if screen != document.saved { toasts.show("Undo brings back the screen that you had.") }
  document.change(it => it = screen)
  playback.show_poster()
}

action open_file(file: File) {
  queue if running

  if await Files.read_text(file) is some(text) and read_design(text) is some(screen) {
    start_from(screen)
  } else {
    toasts.show("That file isn't a screen saved from this page.", kind: :error)
  }
}

fn download() {
  Files.download(File([json.encode(document.saved)], "kiosk-screen.json"))
}

pub view ScreenButtons() {
  <menus.Menu class="ghost">
    view label() { <Icon name={icons.file_plus}/> "New" }
    <menus.MenuItem on.click={start_from(examples.blank)}>"Blank screen"</menus.MenuItem>
    <menus.MenuItem on.click={start_from(examples.check_in)}>"Check-in example"</menus.MenuItem>
    <menus.MenuItem on.click={start_from(examples.bag_drop)}>"Bag drop example"</menus.MenuItem>
  </menus.Menu>
  <uploads.FileButton
    class="ghost"
    accept=".json"
    multiple={false}
    on.files={for file in value { open_file(file) }}
  >
    <Icon name={icons.folder_open}/>"Open"
  </uploads.FileButton>
  <button class="ghost" on.click={download()}><Icon name={icons.download}/>"Export"</button>
}
