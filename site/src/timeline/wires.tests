import test_tabs { BrowserTab, css }
import ../reading {
  Pointer, drag_by, drawn, enter, open_at, pixels, press_at, stored_screen, tap_times, vary,
}

with test_tabs

// Presses the middle of one of a block's dots, and returns the requests that it then waits for.
fn press_dot(tab: BrowserTab, pointer: Pointer, block: design.Id, dot: Str) -> List<Text> {
  track = css("[data-lane='{block}']")
  (line, box) = (tab.bounding_box(track), tab.bounding_box(dot))
  press_at(tab, pointer, track, box.x + box.width / 2.0 - line.x, line.height / 2.0)
  needs_of(tab, block)
}

fn needs_of(tab: BrowserTab, block: design.Id) -> List<Text> {
  screen = stored_screen(tab)
  found = screen.block(block) else panic("the block has gone")
  found.needs.map(id => Text(screen.request_name(id))).sorted()
}

test "a press on one of two dots that are side by side changes that one" {
  set_time_limit(2m)
  pointer = each(Pointer.mouse, Pointer.finger)
  (field, time) = each(("In your run", "450"), ("Slowest", "30000"))
  tab = open_at(1440, 900)
  tab.click("Edit Offers")
  enter(tab, field, time)
  tab.click("Edit Upgrade")
  expect press_dot(tab, pointer, 5, "Upgrade waits for Booking") == ["Booking", "Offers"]
  if time == "450" { expect tab.is_visible("100 of 200 runs go wrong") }
  expect press_dot(tab, pointer, 5, "Upgrade waits for Offers") == ["Booking"]
}

test "a dot beside the end of a range takes its own press, and the end can still be dragged" {
  pointer = each(Pointer.mouse, Pointer.finger)
  tab = open_at(1440, 900)
  vary(tab, "Continue")
  expect press_dot(tab, pointer, 6, "Continue waits for Offers") == ["Booking", "Offers"]
  expect drawn(tab, "[data-lane='6'] [data-phase='content']") == "900 5000"
  expect tap_times(tab) == "500 1500 4000"

  tab.click("Undo")
  drag_by(tab, pointer, "Earliest tap on Continue", -pixels(tab, 200))
  expect tap_times(tab) == "300 1500 4000" and needs_of(tab, 6) == ["Booking"]
}
