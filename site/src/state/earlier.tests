import random
import test_tabs { css, open_blank_tab, open_tab, wait }
import ../driving { choose_file, enter, go_back_to, listed_screens, rename_heading, start, titled }
import ../reading { block_names }

with test_tabs

test "a replaced screen outlasts a reload, and the one that it replaces is kept in turn" {
  tab = open_tab("/")
  enter(tab, "Name", "Cabin")
  for choice in ["Bag drop example", "Blank screen", "Check-in example"] { start(tab, choice) }
  tab.reload()
  expect listed_screens(tab) == ["Choose your seat"]

  rename_heading(tab, "Second")
  go_back_to(tab, "Choose your seat")
  expect block_names(tab)[3] == "Cabin" and listed_screens(tab) == ["Second"]
}

// The screen that should be open, and those that should be listed, by the rules in README.md.
data Model { open: Design, earlier: List<Design> = [], pushed_off: Int = 0 }

fn Model.replace_with(edit self, next: Design) {
  if @open != next and @open != examples.check_in and @open != examples.blank {
    @earlier.retain(screen => screen != @open)
    @earlier.insert(0, @open)
  }

  if @earlier.size > 10 {
    _ = @earlier.pop()
    @pushed_off += 1
  }

  @open = next
}

test "whatever two tabs edit, start, open and choose, the last ten replaced screens are listed" {
  set_time_limit(12m)
  tabs = [open_tab("/"), open_tab("/")]
  var rng = random.new(1), model = Model { open: examples.check_in }
  for _ in 0..100 {
    // There are few enough names for a screen to come round again.
    (tab, name) = (tabs[rng.below(2)], "S{rng.below(16)}")
    match rng.below(10) {
      0 => {
        start(tab, "Check-in example")
        model.replace_with(examples.check_in)
      }
      1 => {
        start(tab, "Blank screen")
        model.replace_with(examples.blank)
      }
      2 | 3 if not model.earlier.is_empty() => {
        position = rng.below(model.earlier.size)
        tab.click("New")
        tab.click(css(".earlier:nth-of-type({position + 1})"))
        chosen = model.earlier.remove(position)
        model.replace_with(chosen)
      }
      4 if not model.open.blocks.is_empty() => {
        rename_heading(tab, name)
        model.open.change_block(1, heading => heading.name = name)
      }
      5 => tab.reload()
      else => {
        choose_file(tab, json.encode(titled(name)))
        model.replace_with(titled(name))
      }
    }

    wait(1s)
    reader = tabs[rng.below(2)]
    expect block_names(reader) == model.open.blocks.map(block => block.name)
    expect listed_screens(reader) == model.earlier.map(screen => screen.blocks[0].name)
  }

  expect model.pushed_off > 3
}

test "the list has the last ten screens, and each only once" {
  set_time_limit(4m)
  tab = open_tab("/")
  for number in 1..=11 {
    start(tab, "Check-in example")
    rename_heading(tab, "S{number}")
  }

  start(tab, "Blank screen")
  down_to_s3 = List.filled_by(9, i => "S{11 - i}")
  expect listed_screens(tab) == down_to_s3 + ["S2"]
  go_back_to(tab, "S2")
  expect listed_screens(tab) == down_to_s3

  tab.click("Export")
  start(tab, "Blank screen")
  choose_file(tab, tab.downloads()[0].body)
  start(tab, "Blank screen")
  expect listed_screens(tab) == ["S2"] + down_to_s3
}

test "a screen with no blocks is listed too, and each says when it was replaced" {
  tab = open_blank_tab()
  tab.set_time_zone("UTC")
  tab.visit("/")
  start(tab, "Blank screen")
  tab.click("Add request")
  choose_file(tab, json.encode(titled("Later")))
  wait(90s)
  start(tab, "Blank screen")
  wait(1h)
  expect listed_screens(tab) == ["Later", "Screen with no blocks"]
  tab.click("New")
  expect tab.texts(css(".earlier small")) == ["Mar 1, 2027, 9:01:30 AM", "Mar 1, 2027, 9:00:00 AM"]
}

test "a chosen screen stays listed if it can't be saved as the open one" {
  tab = open_tab("/")
  rename_heading(tab, "First")
  start(tab, "Blank screen")
  tab.set_storage_full(true)
  go_back_to(tab, "First")
  expect block_names(tab)[0] == "First"
  tab.reload()
  expect listed_screens(tab) == ["First"]
}

test "a list that's written in the saved format is shown, and its screen opens" {
  tab = open_tab("/")
  heading = `{"id":1,"name":"Kept","kind":"heading","height":44}`
  screen = `{"requests":[],"blocks":[` + heading + "]}"
  text = `{"kept":[{"screen":` + screen + `,"replaced_at":"2027-01-15T08:00:00Z"}]}`
  tab.store(:local, "earlier", text)
  go_back_to(tab, "Kept")
  expect block_names(tab) == ["Kept"]
}

test "a list that can't be read is set aside, and a new one is begun" {
  tab = open_tab("/")
  tab.store(:local, "earlier", "nonsense")
  rename_heading(tab, "First")
  start(tab, "Blank screen")
  expect listed_screens(tab) == ["First"] and tab.stored(:local, "earlier.unread") == "nonsense"
}

test "a chosen screen isn't lost if the choice is undone" {
  tab = open_tab("/")
  rename_heading(tab, "First")
  start(tab, "Blank screen")
  go_back_to(tab, "First")
  tab.click("Undo")
  start(tab, "Bag drop example")
  expect tab.is_disabled("Redo") and listed_screens(tab) == ["First"]
}

test "a chosen screen that was open already isn't lost if an older step is undone or redone" {
  tab = open_tab("/")
  rename_heading(tab, "First")
  start(tab, "Blank screen")
  tab.click("Undo")
  go_back_to(tab, "First")
  expect listed_screens(tab).is_empty()
  key = each("ctrl+z", "ctrl+shift+z")
  for _ in 0..2 { tab.press(key) }
  tab.reload()
  expect block_names(tab).has("First") or listed_screens(tab) == ["First"]
}

test "Undo says so if the browser can't put a chosen screen back" {
  tab = open_tab("/")
  rename_heading(tab, "First")
  start(tab, "Blank screen")
  go_back_to(tab, "First")
  tab.set_storage_full(true)
  tab.click("Undo")
  expect tab.is_visible("This browser couldn't keep that screen. Redo brings it back.")
  tab.click("Redo")
  expect block_names(tab)[0] == "First"
}
