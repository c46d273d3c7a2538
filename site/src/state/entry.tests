import test_tabs { BrowserTab, css }
import ../driving { enter, open_at, vary }
import ../pointing { Pointer, drag_by, drag_through, hold, spot_at }
import ../reading { response_times, stored_screen }
import ../rules/design { Design }

with test_tabs

fn draw_request(tab: BrowserTab) {
  drag_through(tab, :finger, css("#drawing"), [spot_at(tab, 500), spot_at(tab, 1200)])
}

test "a time that's being typed is taken before a finger draws a request" {
  tab = open_at(1194, 834)
  tab.tap("Edit Seats")
  tab.type("Times out after", "900")
  draw_request(tab)
  expect response_times(tab) == ["380 ms", "1,300 ms, late and ignored", "900 ms", "700 ms"]
  tab.tap("Undo")
  expect response_times(tab) == ["380 ms", "1,300 ms, late and ignored", "900 ms"]
  tab.tap("Undo")
  expect tab.attribute("Seats timeout", "aria-valuenow") == "2500" and tab.is_disabled("Undo")
}

test "a name that's being typed is taken before a finger draws a request" {
  tab = open_at(1194, 834)
  tab.type("Name", "Cabin")
  draw_request(tab)
  expect tab.is_visible("Edit Cabin") and tab.count(css("[data-request]")) == 4
}

test "a finger's drag of a response comes after a time that's being typed for it" {
  tab = open_at(1194, 834)
  tab.tap("Edit Seats")
  tab.type("In your run", "900")
  drag_by(tab, :finger, "Seats response", 60.0)
  expect tab.value("In your run") == "1380"
  tab.tap("Edit Flight")
  for time in ["1,380 ms", "900 ms", "1,300 ms"] {
    expect response_times(tab)[1] == time
    tab.press("ctrl+z")
  }
}

test "a drag does nothing if the entry takes its handle away" {
  tab = open_at(1194, 834)
  tab.tap("Edit Booking")
  tab.type("Times out after", "100")
  drag_by(tab, :finger, "Seats response", 60.0)
  expect tab.is_visible("Never sent, because Booking failed")
  tab.tap("Undo")
  expect response_times(tab) == ["380 ms", "1,300 ms", "900 ms"] and tab.is_disabled("Undo")
}

test "a bad entry is dropped when a finger draws a request, and isn't a step" {
  tab = open_at(1194, 834)
  tab.tap("Edit Seats")
  tab.type("Times out after", "999999")
  draw_request(tab)
  expect response_times(tab) == ["380 ms", "1,300 ms", "900 ms", "700 ms"]
  expect tab.attribute("Seats timeout", "aria-valuenow") == "2500"
  tab.tap("Undo")
  expect response_times(tab) == ["380 ms", "1,300 ms", "900 ms"] and tab.is_disabled("Undo")
}

test "an entry that a drag has taken stays if the touch is then interrupted" {
  tab = open_at(1194, 834)
  tab.tap("Edit Seats")
  tab.type("Times out after", "900")
  hold(tab, :finger, css("[data-request='3']"), [spot_at(tab, 900), spot_at(tab, 2000)])
  expect response_times(tab)[2] == "2,000 ms"
  tab.cancel_touch()
  expect response_times(tab) == ["380 ms", "1,300 ms, late and ignored", "900 ms"]
  tab.tap("Undo")
  expect response_times(tab) == ["380 ms", "1,300 ms", "900 ms"] and tab.is_disabled("Undo")
}

// Everything whose drag edits the screen, and a part and a field to be typing in meanwhile.
const drags = [
  ("Pause before Seats", "Seats", "And a pause of"),
  ("Seats response", "Seats", "In your run"),
  ("Seats timeout", "Seats", "Times out after"),
  ("Earliest tap on Continue", "Continue", "Earliest tap"),
  ("Your tap on Continue", "Continue", "Your tap"),
  ("Latest tap on Continue", "Continue", "Latest tap"),
  ("#drawing", "Seats", "Fastest"),
  ("Move Flight", "Passenger", "Appears after"),
  ("Height", "Passenger", "Stays at least"),
]

test "any drag is the step after the entry, with a finger as with a mouse" {
  set_time_limit(3m)
  (dragged, part, time_field) = drags[each(0..drags.size)]
  target = if dragged.starts_with("#") { css(dragged) } else { Text(dragged) }
  (across, down) = if dragged == "Move Flight" { (0.0, 52.0) } else { (40.0, 0.0) }
  tab = open_at(1440, 900)
  tab.set_frame_rate(10)
  vary(tab, "Continue")
  before = stored_screen(tab)
  for field in [time_field, "Name"] {
    tab.click("Edit {part}")
    enter(tab, field, "700")
    entered = stored_screen(tab)
    tab.click("Undo")

    var results = List<Design>()
    for pointer in [Pointer.mouse, Pointer.finger] {
      tab.click("Edit {part}")
      tab.type(field, "700")
      drag_by(tab, pointer, target, across, down: down)
      results.push(stored_screen(tab))

      // Leaving the field now adds no step, so two are undone.
      for step in [entered, before] {
        tab.click("Undo")
        expect stored_screen(tab) == step
      }
    }

    expect results[0] == results[1] and results[0] != entered
  }
}
