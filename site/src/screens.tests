import random
import test_tabs { BrowserTab, css, open_blank_tab, open_tab, role, wait }
import ./driving { choose_file, enter, open_with }
import ./reading { block_names, response_times, stored_screen, tap_times, verdict }
import ./rules/design { Block }
import ./rules/shelf { Shelf }

with test_tabs

fn start(tab: BrowserTab, choice: Str) {
  tab.click("New")
  tab.click(choice)
}

// The names of the earlier screens that the New menu lists.
fn earlier_screens(tab: BrowserTab) -> List<Text> {
  tab.click("New")
  names = tab.texts(css(".earlier span"))
  tab.press("escape")
  names
}

fn go_back_to(tab: BrowserTab, name: Str) {
  tab.click("New")
  tab.click(css(".earlier span", text: name))
}

fn rename_heading(tab: BrowserTab, name: Str) {
  tab.click("Edit {block_names(tab)[0]}")
  enter(tab, "Name", name)
}

test "the bag drop opens on its own missed tap" {
  tab = open_tab("/")
  tab.click("Play")
  start(tab, "Bag drop example")
  expect tab.texts(css("#own .finger")) == ["Missed! Tapped Cancel"]
  expect verdict(tab, "fast") == ["Bags blinks for 160 ms"]
}

test "a blank screen can be played, and Undo brings the old one back" {
  tab = open_tab("/")
  start(tab, "Blank screen")
  expect tab.texts(css("#own .screen")) == ["Add a block to begin."]
  tab.click("Play")
  tab.click("Undo")
  expect tab.count(css("#own .slot")) == 6
}

test "an exported screen opens again" {
  tab = open_tab("/")
  enter(tab, "Name", "Cabin")
  tab.click("Export")
  start(tab, "Blank screen")
  choose_file(tab, tab.downloads()[0].body)
  expect block_names(tab)[3] == "Cabin"
}

test "a file that isn't a screen is refused, and changes nothing" {
  tab = open_tab("/")
  choose_file(tab, `{"blocks": 3}`)
  expect tab.has_text(css(".toast"), "That file isn't a screen") and tab.is_disabled("Undo")
}

test "a replaced screen outlasts a reload, and the one that it replaces is kept in turn" {
  tab = open_tab("/")
  enter(tab, "Name", "Cabin")
  for choice in ["Bag drop example", "Blank screen", "Check-in example"] { start(tab, choice) }
  tab.reload()
  expect earlier_screens(tab) == ["Choose your seat"]

  rename_heading(tab, "Second")
  go_back_to(tab, "Choose your seat")
  expect block_names(tab)[3] == "Cabin" and earlier_screens(tab) == ["Second"]
}

fn titled(name: Str) -> Design {
  Design(blocks: [Block { id: 1, name, kind: :heading, height: 44 }])
}

// The screen that should be open, and those that should be listed, in the ticket's words.
data Model { open: Design, earlier: List<Design> = [], pushed_off: Int = 0 }

fn Model.replace_with(edit self, next: Design) {
  if @open != next and @open != examples.check_in and @open != examples.blank {
    @earlier.retain(screen => screen != @open)
    @earlier.insert(0, @open)
  }

  if @earlier.size > 10 {
    _ = @earlier.pop()
    @pushed_off += 1
  }

  @open = next
}

test "whatever two tabs edit, start, open and choose, the last ten replaced screens are listed" {
  set_time_limit(12m)
  tabs = [open_tab("/"), open_tab("/")]
  var rng = random.new(1), model = Model { open: examples.check_in }
  for _ in 0..100 {
    // There are few enough names for a screen to come round again.
    (tab, name) = (tabs[rng.below(2)], "S{rng.below(16)}")
    match rng.below(10) {
      0 => {
        start(tab, "Check-in example")
        model.replace_with(examples.check_in)
      }
      1 => {
        start(tab, "Blank screen")
        model.replace_with(examples.blank)
      }
      2 | 3 if not model.earlier.is_empty() => {
        position = rng.below(model.earlier.size)
        tab.click("New")
        tab.click(css(".earlier:nth-of-type({position + 1})"))
        chosen = model.earlier.remove(position)
        model.replace_with(chosen)
      }
      4 if not model.open.blocks.is_empty() => {
        rename_heading(tab, name)
        model.open.change_block(1, heading => heading.name = name)
      }
      5 => tab.reload()
      else => {
        choose_file(tab, json.encode(titled(name)))
        model.replace_with(titled(name))
      }
    }

    wait(1s)
    reader = tabs[rng.below(2)]
    expect block_names(reader) == model.open.blocks.map(block => block.name)
    expect earlier_screens(reader) == model.earlier.map(screen => screen.blocks[0].name)
  }

  expect model.pushed_off > 3
}

test "the list has the last ten screens, and each only once" {
  set_time_limit(4m)
  tab = open_tab("/")
  for number in 1..=11 {
    start(tab, "Check-in example")
    rename_heading(tab, "S{number}")
  }

  start(tab, "Blank screen")
  down_to_s3 = List.filled_by(9, i => "S{11 - i}")
  expect earlier_screens(tab) == down_to_s3 + ["S2"]
  go_back_to(tab, "S2")
  expect earlier_screens(tab) == down_to_s3

  tab.click("Export")
  start(tab, "Blank screen")
  choose_file(tab, tab.downloads()[0].body)
  start(tab, "Blank screen")
  expect earlier_screens(tab) == ["S2"] + down_to_s3
}

test "a screen with no blocks is listed too, and each says when it was replaced" {
  tab = open_blank_tab()
  tab.set_time_zone("UTC")
  tab.visit("/")
  start(tab, "Blank screen")
  tab.click("Add request")
  choose_file(tab, json.encode(titled("Later")))
  wait(90s)
  start(tab, "Blank screen")
  wait(1h)
  expect earlier_screens(tab) == ["Later", "Screen with no blocks"]
  tab.click("New")
  expect tab.texts(css(".earlier small")) == ["Mar 1, 2027, 9:01:30 AM", "Mar 1, 2027, 9:00:00 AM"]
}

test "if the browser can't keep a screen, every way of replacing it asks first" {
  set_time_limit(4m)
  (way, opened) = each(("new", "Drop your bag"), ("file", "Filed"), ("list", "First"))
  tab = open_tab("/")
  rename_heading(tab, "First")
  start(tab, "Check-in example")
  rename_heading(tab, "Second")
  tab.set_storage_full(true)
  for (answer, shown) in [("Cancel", "Second"), ("Replace", opened)] {
    match way {
      "new" => start(tab, "Bag drop example")
      "file" => choose_file(tab, json.encode(titled("Filed")))
      else => go_back_to(tab, "First")
    }

    expect block_names(tab)[0] == "Second"
    tab.click(answer)
    expect block_names(tab)[0] == shown and earlier_screens(tab) == ["First"]
  }

  tab.click("Undo")
  expect block_names(tab)[0] == "Second"
}

test "a chosen screen stays listed if it can't be saved as the open one" {
  tab = open_tab("/")
  rename_heading(tab, "First")
  start(tab, "Blank screen")
  tab.set_storage_full(true)
  go_back_to(tab, "First")
  expect block_names(tab)[0] == "First"
  tab.reload()
  expect earlier_screens(tab) == ["First"]
}

test "a screen that another tab saves while the page is asking is kept" {
  tab = open_tab("/")
  rename_heading(tab, "First")
  tab.set_storage_full(true)
  start(tab, "Blank screen")
  tab.set_storage_full(false)
  rename_heading(open_tab("/"), "Second")
  tab.click("Replace")
  expect block_names(tab).is_empty() and earlier_screens(tab) == ["Second"]
}

test "so is one that this tab never heard of" {
  tab = open_tab("/")
  tab.store(:local, "design", json.encode(titled("Unheard")), is_heard: false)
  start(tab, "Blank screen")
  expect earlier_screens(tab) == ["Unheard"]
}

test "a list that can't be read is set aside, and a new one is begun" {
  tab = open_tab("/")
  tab.store(:local, "earlier", "nonsense")
  rename_heading(tab, "First")
  start(tab, "Blank screen")
  expect earlier_screens(tab) == ["First"] and tab.stored(:local, "earlier.unread") == "nonsense"
}

test "a chosen screen isn't lost if the choice is undone" {
  tab = open_tab("/")
  rename_heading(tab, "First")
  start(tab, "Blank screen")
  go_back_to(tab, "First")
  tab.click("Undo")
  start(tab, "Bag drop example")
  expect tab.is_disabled("Redo") and earlier_screens(tab) == ["First"]
}

test "nor if it was open already, and an older step is then undone or redone" {
  tab = open_tab("/")
  rename_heading(tab, "First")
  start(tab, "Blank screen")
  tab.click("Undo")
  go_back_to(tab, "First")
  expect earlier_screens(tab).is_empty()
  key = each("ctrl+z", "ctrl+shift+z")
  for _ in 0..2 { tab.press(key) }
  tab.reload()
  expect block_names(tab).has("First") or earlier_screens(tab) == ["First"]
}

test "Undo says so if the browser can't put a chosen screen back" {
  tab = open_tab("/")
  rename_heading(tab, "First")
  start(tab, "Blank screen")
  go_back_to(tab, "First")
  tab.set_storage_full(true)
  tab.click("Undo")
  expect tab.is_visible("This browser couldn't keep that screen. Redo brings it back.")
  tab.click("Redo")
  expect block_names(tab)[0] == "First"
}

test "a file with a misspelled field is refused, and the field is named" {
  tab = open_tab("/")
  choose_file(tab, json.encode(examples.check_in).replace(`"needs":[2]`, `"need":[2]`))
  expect tab.is_disabled("Undo") and tab.has_text(css(".toast"), `"blocks[3].need"`)
}

test "a field that's added to any object in a file is named, and the refusal changes nothing" {
  set_time_limit(4m)
  tab = open_tab("/")
  rename_heading(tab, "First")
  start(tab, "Bag drop example")
  rename_heading(tab, "Second")
  saved = (tab.stored(:local, "design"), tab.stored(:local, "earlier"))

  // That's the top, the limits, and every request, block and placeholder.
  file = json.encode(examples.check_in)
  expect file.bytes.count(byte => byte == '{') == 14
  for at, byte in file.bytes {
    if byte != '{' { continue }
    wait(10s)
    expect tab.count(css(".toast")) == 0
    choose_file(tab, file[..at + 1] + `"colour":"red",` + file[at + 1..])
    expect tab.has_text(css(".toast"), `colour"`)
    expect (tab.stored(:local, "design"), tab.stored(:local, "earlier")) == saved
  }

  expect block_names(tab)[0] == "Second" and earlier_screens(tab) == ["First"]
  tab.click("Undo")
  expect block_names(tab)[0] == "Drop your bag"
}

test "a tab whose save failed keeps its own screen, and any that another tab has saved since" {
  tab = open_tab("/")
  rename_heading(tab, "First")
  tab.set_storage_full(true)
  rename_heading(tab, "Never saved")
  tab.set_storage_full(false)
  is_overtaken = each(false, true)
  if is_overtaken { rename_heading(open_tab("/"), "Other") }
  start(tab, "Blank screen")
  expect earlier_screens(tab)
    == if is_overtaken { ["Never saved", "Other"] } else { ["Never saved"] }
}

test "so does its next edit, though two tabs whose saves succeed list nothing" {
  has_failed = each(true, false)
  tab = open_tab("/")
  rename_heading(tab, "First")
  tab.set_storage_full(has_failed)
  rename_heading(tab, "Unsaved")
  tab.set_storage_full(false)
  rename_heading(open_tab("/"), "Other")
  for _ in 0..2 { tab.press_in("Booking response", "right") }
  tab.reload()
  expect block_names(tab)[0] == if has_failed { "Unsaved" } else { "Other" }
  expect response_times(tab)[0] == "400 ms"
  expect earlier_screens(tab) == if has_failed { ["Other"] } else { [] }
}

// Chromium has room for 5 Mi characters. This leaves enough for one screen, but not for a second.
fn leave_room_for_one(tab: BrowserTab) {
  tab.store(:local, "padding", none)
  used = tab.stored_keys(:local).sum(key => key.size + (tab.stored(:local, key) else "").size)
  tab.store(:local, "padding", "x".repeat(5 * 1024 * 1024 - used - 200))
}

test "if the other tab's screen can't be kept it stays saved, and this tab says that it isn't" {
  set_time_limit(2m)
  tab = open_tab("/")
  tab.set_storage_full(true)
  rename_heading(tab, "Unsaved")
  tab.set_storage_full(false)
  tab.click("Dismiss")
  rename_heading(open_tab("/"), "Other")
  leave_room_for_one(tab)
  rename_heading(tab, "Later")
  for (step, shown) in [("Undo", "Unsaved"), ("Redo", "Later")] {
    expect stored_screen(tab).blocks[0].name == "Other" and earlier_screens(tab).is_empty()
    expect tab.has_text(role(:alert), "This tab's changes weren't saved")
    tab.click(step)
    expect block_names(tab)[0] == shown
  }

  tab.resize(390, 800)
  wait(50ms)
  tab.focus("Height")
  expect tab.bounding_box(css("h1")).y < 0.0 and tab.bounding_box(css(".withheld")).y == 0.0

  tab.store(:local, "padding", none)
  tab.press_in("Booking response", "right")
  expect not tab.has_text(css("body"), "weren't saved")
  tab.reload()
  expect block_names(tab)[0] == "Later" and earlier_screens(tab) == ["Other"]
}

fn stored_names(tab: BrowserTab) -> List<Text> {
  text = tab.stored(:local, "earlier") else return []
  found = json.try_decode<Shelf>(text) else panic("it can't be read")
  found.kept.map(kept => kept.screen.blocks[0].name)
}

type Room = plenty | for_one | full

test "however saves fail, no tab writes over a screen that it hasn't shown without listing it" {
  set_time_limit(8m)
  tabs = [open_with(titled("S")), open_tab("/")]
  var rng = random.new(1), room = Room.plenty, rescues = 0, refusals = 0
  var shown_in: List<List<Text>> = [[], []]
  for number in 0..90 {
    if number % 3 == 0 {
      room = Room.all[rng.below(3)]
      for tab in tabs { tab.set_storage_full(false) }
      if room == :for_one {
        leave_room_for_one(tabs[0])
      } else {
        tabs[0].store(:local, "padding", none)
      }

      for tab in tabs { tab.set_storage_full(room == :full) }
    }

    which = rng.below(2)
    tab = tabs[which]
    (shown, saved, kept) =
      (block_names(tab)[0], stored_screen(tab).blocks[0].name, stored_names(tab))
    shown_in[which].push(shown)
    match rng.below(4) {
      0 if tab.is_enabled("Undo") => tab.click("Undo")
      1 if tab.is_enabled("Redo") => tab.click("Redo")
      else => {
        rename_heading(tab, "S{number}")
        expect block_names(tab)[0] == "S{number}"
      }
    }

    is_saved = stored_screen(tab).blocks[0].name == block_names(tab)[0]
    if room == :plenty { expect is_saved }
    if shown == saved { expect stored_names(tab) == kept }
    if not is_saved {
      expect tab.has_text(css("body"), "be saved") or tab.has_text(css("body"), "weren't saved")
    }

    if shown_in[which].has(saved) { continue }
    if is_saved {
      expect stored_names(tab).first() == saved
      rescues += 1
    } else {
      expect stored_screen(tab).blocks[0].name == saved
      if room == :for_one { refusals += 1 }
    }
  }

  expect rescues > 2 and refusals > 2
}

test "a range outlasts a reload, Export and Open, and a file that leaves your tap out is refused" {
  set_time_limit(2m)
  tab = open_tab("/")
  tab.click("Edit Continue")
  enter(tab, "Your tap", "5000")
  tab.click("Passengers vary")
  expect tap_times(tab) == "500 5000 5000"
  enter(tab, "Your tap", "100")
  expect tap_times(tab) == "500 500 5000"
  enter(tab, "Earliest tap", "6000")
  expect tap_times(tab) == "6000 6000 6000"

  tab.reload()
  tab.click("Edit Continue")
  expect tap_times(tab) == "6000 6000 6000"
  tab.click("Export")
  file = tab.downloads()[0].body
  start(tab, "Check-in example")
  choose_file(tab, file.replace(`"latest":6000`, `"latest":5999`))
  expect tab.has_text(css(".toast"), `"blocks[5].tap_range"`)
  expect not tab.is_checked("Passengers vary")
  choose_file(tab, file)
  expect tap_times(tab) == "6000 6000 6000"
}
