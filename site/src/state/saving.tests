// Saves that fail, and what becomes of each tab's screen then.
import json
import random
import test_tabs { BrowserTab, css, open_tab, role, wait }
import ../driving {
  choose_file, go_back_to, listed_screens, open_at, open_with, rename_heading, start, titled,
}
import ../reading { block_names, response_times, stored_screen }
import ../rules/reader { read_file }
import ../rules/earlier_screens { EarlierScreens }

with test_tabs

test "if the browser can't keep a screen, every way of replacing it asks first" {
  set_time_limit(4m)
  (way, opened) = each(("new", "Drop your bag"), ("file", "Filed"), ("list", "First"))
  tab = open_tab("/")
  rename_heading(tab, "First")
  start(tab, "Check-in example")
  rename_heading(tab, "Second")
  tab.set_storage_full(true)
  for (answer, shown) in [("Cancel", "Second"), ("Replace", opened)] {
    match way {
      "new" => start(tab, "Bag drop example")
      "file" => choose_file(tab, json.encode(titled("Filed")))
      else => go_back_to(tab, "First")
    }

    expect block_names(tab)[0] == "Second"
    tab.click(answer)
    expect block_names(tab)[0] == shown and listed_screens(tab) == ["First"]
  }

  tab.click("Undo")
  expect block_names(tab)[0] == "Second"
}

test "a screen that another tab saves while the page is asking is kept" {
  tab = open_tab("/")
  rename_heading(tab, "First")
  tab.set_storage_full(true)
  start(tab, "Blank screen")
  tab.set_storage_full(false)
  rename_heading(open_tab("/"), "Second")
  tab.click("Replace")
  expect block_names(tab).is_empty() and listed_screens(tab) == ["Second"]
}

test "New keeps a saved screen that this tab never heard of" {
  tab = open_tab("/")
  tab.store(:local, "design", json.encode(titled("Unheard")), is_heard: false)
  start(tab, "Blank screen")
  expect listed_screens(tab) == ["Unheard"]
}

test "after a failed save, New keeps this tab's screen and any that another has saved since" {
  tab = open_tab("/")
  rename_heading(tab, "First")
  tab.set_storage_full(true)
  rename_heading(tab, "Never saved")
  tab.set_storage_full(false)
  is_overtaken = each(false, true)
  if is_overtaken { rename_heading(open_tab("/"), "Other") }
  start(tab, "Blank screen")
  expect listed_screens(tab)
    == if is_overtaken { ["Never saved", "Other"] } else { ["Never saved"] }
}

test "an edit after a failed save keeps another tab's screen, but without one it lists nothing" {
  has_failed = each(true, false)
  tab = open_tab("/")
  rename_heading(tab, "First")
  tab.set_storage_full(has_failed)
  rename_heading(tab, "Unsaved")
  tab.set_storage_full(false)
  rename_heading(open_tab("/"), "Other")
  for _ in 0..2 { tab.press_in("Booking response", "right") }
  tab.reload()
  expect block_names(tab)[0] == if has_failed { "Unsaved" } else { "Other" }
  expect response_times(tab)[0] == "400 ms"
  expect listed_screens(tab) == if has_failed { ["Other"] } else { [] }
}

// Chromium has room for 5 Mi characters. This leaves enough for one screen, but not for a second.
fn leave_room_for_one(tab: BrowserTab) {
  tab.store(:local, "padding", none)
  used = tab.stored_keys(:local).sum(key => key.size + (tab.stored(:local, key) else "").size)
  tab.store(:local, "padding", "x".repeat(5 * 1024 * 1024 - used - 200))
}

test "if the other tab's screen can't be kept it stays saved, and this tab says that it isn't" {
  set_time_limit(2m)
  tab = open_tab("/")
  tab.set_storage_full(true)
  rename_heading(tab, "Unsaved")
  tab.set_storage_full(false)
  tab.click("Dismiss")
  rename_heading(open_tab("/"), "Other")
  leave_room_for_one(tab)
  rename_heading(tab, "Later")
  for (step, shown) in [("Undo", "Unsaved"), ("Redo", "Later")] {
    expect stored_screen(tab).blocks[0].name == "Other" and listed_screens(tab).is_empty()
    expect tab.has_text(role(:alert), "This tab's changes weren't saved")
    tab.click(step)
    expect block_names(tab)[0] == shown
  }

  tab.resize(390, 800)
  wait(50ms)
  tab.focus("Height")
  expect tab.bounding_box(css("h1")).y < 0.0 and tab.bounding_box(css(".unsaved")).y == 0.0

  tab.store(:local, "padding", none)
  tab.press_in("Booking response", "right")
  expect not tab.has_text(css("body"), "weren't saved")
  tab.reload()
  expect block_names(tab)[0] == "Later" and listed_screens(tab) == ["Other"]
}

fn stored_names(tab: BrowserTab) -> List<Text> {
  text = tab.stored(:local, "earlier") else return []
  found = json.try_decode<EarlierScreens>(text) else panic("it can't be read")
  found.kept.map(kept => kept.screen.blocks[0].name)
}

type Room = plenty | for_one | full

test "however saves fail, no tab writes over a screen that it hasn't shown without listing it" {
  set_time_limit(8m)
  tabs = [open_with(titled("S")), open_tab("/")]
  var rng = random.new(1), room = Room.plenty, rescues = 0, refusals = 0
  var shown_in: List<List<Text>> = [[], []]
  for number in 0..90 {
    if number % 3 == 0 {
      room = Room.all[rng.below(3)]
      for tab in tabs { tab.set_storage_full(false) }
      if room == :for_one {
        leave_room_for_one(tabs[0])
      } else {
        tabs[0].store(:local, "padding", none)
      }

      for tab in tabs { tab.set_storage_full(room == :full) }
    }

    which = rng.below(2)
    tab = tabs[which]
    (shown, saved, kept) =
      (block_names(tab)[0], stored_screen(tab).blocks[0].name, stored_names(tab))
    shown_in[which].push(shown)
    match rng.below(4) {
      0 if tab.is_enabled("Undo") => tab.click("Undo")
      1 if tab.is_enabled("Redo") => tab.click("Redo")
      else => {
        rename_heading(tab, "S{number}")
        expect block_names(tab)[0] == "S{number}"
      }
    }

    is_saved = stored_screen(tab).blocks[0].name == block_names(tab)[0]
    if room == :plenty { expect is_saved }
    if shown == saved { expect stored_names(tab) == kept }
    if not is_saved {
      expect tab.has_text(css("body"), "be saved") or tab.has_text(css("body"), "weren't saved")
    }

    if shown_in[which].has(saved) { continue }
    if is_saved {
      expect stored_names(tab).first() == saved
      rescues += 1
    } else {
      expect stored_screen(tab).blocks[0].name == saved
      if room == :for_one { refusals += 1 }
    }
  }

  expect rescues > 2 and refusals > 2
}

test "New asks before losing a screen that couldn't be saved, and keeps both once there's room" {
  set_time_limit(2m)
  tab = open_at(1440, 900)
  rename_heading(tab, "First")
  tab.set_storage_full(true)
  rename_heading(tab, "Unsaved")
  tab.set_storage_full(false)
  other = open_at(1440, 900)
  rename_heading(other, "Other")
  tab.set_storage_full(true)
  tab.press_in("Booking response", "right")
  expect tab.has_text(role(:alert), "This tab's changes weren't saved")
  tab.click("Export")
  exported = read_file(tab.downloads()[0].text())
  expect exported.blocks[0].name == "Unsaved" and exported.requests[0].delay == 390

  question = "Replace this screen without keeping it?"
  start(tab, "Blank screen")
  expect tab.is_visible(question)
  tab.click("Cancel")
  expect tab.has_text(role(:alert), "This tab's changes weren't saved")
  expect block_names(tab)[0] == "Unsaved" and block_names(other)[0] == "Other"

  tab.set_storage_full(false)
  start(tab, "Blank screen")
  expect not tab.is_visible(question) and not tab.has_text(css("body"), "weren't saved")
  expect block_names(tab).is_empty() and listed_screens(tab) == ["Unsaved", "Other"]
}
