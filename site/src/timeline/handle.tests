import json
import random
import test_tabs { css, open_tab, wait }
import ../driving { enter, open_at, open_with, vary }
import ../pointing { Pointer, drag_by, hold, hold_and_move, move_to, pixels, spot_at }
import ../reading {
  clock, drawn, number_in, phases, response_times, stored_screen, tap_times, verdict,
}
import ../rules/examples { check_in }
import ../rules/tap_edits

with test_tabs

test "the kiosks follow a dragged response, and replay when it's dropped" {
  tab = open_tab("/")
  hold_and_move(tab, "[data-request='2']", 1680, 1000)
  expect clock(tab) == 1000
  expect verdict(tab, "own") == ["Passenger blinks for 130 ms"]
  tab.pointer_up()
  expect tab.is_visible("Pause") and clock(tab) < 500
  expect response_times(tab) == ["380 ms", "620 ms", "900 ms"]
  expect verdict(tab, "slow") == ["Continue moves 84 px, 400 ms before the tap"]
}

test "a response that's dragged past its timeout replaces the error only where that's allowed" {
  tab = open_tab("/")
  hold_and_move(tab, "[data-request='2']", 1680, 3500)
  tab.pointer_up()
  hold_and_move(tab, "[data-request='3']", 900, 3500)
  tab.pointer_up()
  expect response_times(tab)[1..] == ["3,120 ms, late and ignored", "3,500 ms, late but allowed"]
  expect drawn(tab, "[data-request='2'] .bar") == "380 2880"
  expect drawn(tab, "[data-request='2'] .overdue") == "2880 3500"
  tab.type("Playhead", "3000")
  expect phases(tab, "own") == "content content content error error content"
  tab.type("Playhead", "4000")
  expect phases(tab, "own") == "content content content error content content"
}

test "a request isn't sent when the one that it follows is too late" {
  tab = open_tab("/")
  hold_and_move(tab, "[data-request='1']", 380, 3500)
  expect tab.is_visible("Never sent, because Booking failed")
}

test "Escape puts a dragged response back" {
  tab = open_tab("/")
  hold_and_move(tab, "[data-request='2']", 1680, 100)
  expect drawn(tab, "[data-request='2'] .response") == "380"
  tab.press("escape")
  tab.pointer_up()
  expect drawn(tab, "[data-request='2'] .response") == "1680"
}

test "the arrow keys move each kind of handle" {
  tab = open_tab("/")
  tab.press_in("Booking response", "shift+right")
  tab.press_in("Pause before Seats", "right")
  tab.press_in("Seats timeout", "shift+left")
  tab.press_in("Your tap on Continue", "left")
  tab.press_in("Pause before Offers", "left")
  expect drawn(tab, "[data-request='2'] .response") == "1790"
  expect drawn(tab, "[data-request='2'] .deadline") == "2890"
  expect drawn(tab, "[data-request='3'] .response") == "900"
  expect drawn(tab, ".tap") == "1970"
}

test "a finger drags a response, and a touch that's interrupted puts it back" {
  tab = open_tab("/")
  hold(tab, :finger, css("[data-request='3']"), [spot_at(tab, 900), spot_at(tab, 2000)])
  expect drawn(tab, "[data-request='3'] .response") == "2000"
  tab.cancel_touch()
  expect drawn(tab, "[data-request='3'] .response") == "900" and tab.is_disabled("Undo")
}

test "a response stops at the end of its track, which grows once it's dropped" {
  tab = open_tab("/")
  hold_and_move(tab, "[data-request='3']", 900, 5060)
  expect drawn(tab, "[data-request='3'] .response") == "5000" and tab.count(css(".tick")) == 10
  tab.pointer_up()
  expect tab.count(css(".tick")) == 11
  tab.click("Undo")
  expect drawn(tab, "[data-request='3'] .response") == "900" and tab.is_disabled("Undo")
}

test "a timeout that's nudged past the end of its track can be nudged back" {
  tab = open_tab("/")
  tab.focus("Booking timeout")
  for _ in 0..25 { tab.press("shift+right") }
  for _ in 0..10 { tab.press("shift+left") }
  expect tab.count(css("[data-request='1'] .deadline")) == 1
  expect drawn(tab, "[data-request='1'] .deadline") == "4500"
}

test "a timeout that's dragged to the end of its track can be dragged back" {
  tab = open_tab("/")
  tab.click("Edit Booking")
  enter(tab, "In your run", "385")
  hold_and_move(tab, "[data-request='2']", 2885, 5060)
  tab.pointer_up()
  expect tab.count(css("[data-request='2'] .deadline")) == 1
  hold_and_move(tab, "[data-request='2']", 4995, 3992)
  expect drawn(tab, "[data-request='2'] .deadline") == "3995"
}

test "whatever its time, every kind of handle is on its track and goes on taking the keys" {
  set_time_limit(3m)
  (knob, label) = each(
    (Knob.pause(2), "Pause before Seats"),
    (Knob.response(2), "Seats response"),
    (Knob.timeout(2), "Seats timeout"),
    (Knob.tap(6), "Your tap on Continue"),
    (Knob.earliest_tap(6), "Earliest tap on Continue"),
    (Knob.latest_tap(6), "Latest tap on Continue"),
  )

  // Seats is sent, and Continue appears, 4,620 ms before the end of the example's timeline.
  time: Ms = each(0, 4620, 4630, 59_900)
  var screen = copy check_in
  if knob is :earliest_tap(_) | :latest_tap(_) {
    screen.change_block(6, button => tap_edits.set_varied(edit button, true))
  }

  knob.set(edit screen, time)
  tab = open_with(screen)
  tab.focus(label)
  for (key, moved) in [("shift+right", time + 100), ("shift+left", time)] {
    tab.press(key)
    expect tab.attribute(label, "aria-valuenow") == "{moved}"
    at = number_in(tab, "[aria-label='{label}']", "--at")
    expect 0 <= at <= number_in(tab, ".timeline", "--span")
  }
}

test "a distant timeout waits faintly at the end of its track, and is dragged from there" {
  tab = open_tab("/")
  tab.click("Edit Seats")
  enter(tab, "Times out after", "30000")
  expect drawn(tab, ".deadline.beyond") == "5000"
  tab.click("Seats timeout")
  expect tab.value("Times out after") == "30000"
  hold_and_move(tab, "[data-request='2']", 4995, 3995)
  tab.pointer_up()
  expect tab.value("Times out after") == "3620" and tab.count(css(".beyond")) == 0
}

// Continue appears at 380 ms, so each of its taps is that much further along its track.
const continue_track = "[data-lane='6']"

test "a dragged tap stops at an end of its range, and a dragged end carries it along" {
  set_time_limit(2m)
  tab = open_tab("/")
  vary(tab, "Continue")
  hold_and_move(tab, continue_track, 1880, 500)
  expect tap_times(tab) == "500 500 4000" and clock(tab) == 880
  tab.pointer_up()

  // Each end can be caught just outside its moment, even with the others on top of it.
  for (from, to, times) in [
    (4480, 680, "200 200 200"), (680, 2680, "200 200 2200"), (480, 1480, "1200 1200 2200"),
  ] {
    hold_and_move(tab, continue_track, from, to)
    tab.pointer_up()
    expect tap_times(tab) == times
  }

  // What an end carries along in a drag comes back with it.
  hold_and_move(tab, continue_track, 1480, 3480)
  expect tap_times(tab) == "3200 3200 3200"
  tab.press("escape")
  tab.pointer_up()
  expect tap_times(tab) == "1200 1200 2200"
}

test "the keys move a range's ends, and your tap no further than those" {
  tab = open_tab("/")
  vary(tab, "Continue")
  enter(tab, "Latest tap", "1555")
  tab.press_in("Your tap on Continue", "shift+right")
  expect tap_times(tab) == "500 1555 1555" and clock(tab) == 1935
  expect tab.attribute("Your tap on Continue", "aria-valuemax") == "1555"
  tab.press_in("Latest tap on Continue", "shift+left")
  tab.press_in("Earliest tap on Continue", "right")
  expect tap_times(tab) == "510 1460 1460"
}

test "a distant end lengthens neither the timeline nor the replay, and is dragged from the edge" {
  set_time_limit(2m)
  tab = open_tab("/")
  vary(tab, "Continue")
  enter(tab, "Latest tap", "60000")
  expect drawn(tab, ".latest.beyond") == "5000" and drawn(tab, ".tap-range") == "880 5000"

  // The slow kiosk's last response comes at 4,600 ms.
  tab.set_frame_rate(10)
  tab.click("Play")
  wait(6s)
  expect clock(tab) == 4600

  hold_and_move(tab, continue_track, 5020, 4020)
  tab.pointer_up()
  expect tap_times(tab) == "500 1500 3620" and tab.count(css(".beyond")) == 0
}

test "a faint timeout that's dragged to the right keeps its time, and leaves nothing to undo" {
  tab = open_at(1440, 900)
  tab.click("Edit Booking")
  enter(tab, "Times out after", "30000")
  drag_by(tab, :mouse, "Booking timeout", 10.0)
  expect tab.value("Times out after") == "30000"
  tab.click("Undo")
  expect tab.value("Times out after") == "3000"
  tab.click("Redo")
  drag_by(tab, :mouse, "Booking timeout", -pixels(tab, 1000))
  expect tab.value("Times out after") == "4000"
}

test "a range's faint end keeps its time if it's dragged along the track and back to the end" {
  tab = open_at(1440, 900)
  vary(tab, "Continue")
  enter(tab, "Latest tap", "60000")
  drag_by(tab, :mouse, "Latest tap on Continue", 10.0)
  expect tap_times(tab) == "500 1500 60000"

  hold_and_move(tab, continue_track, 5020, 1020)
  expect tap_times(tab) == "500 620 620"
  move_to(tab, :mouse, css(continue_track), spot_at(tab, 5060))
  tab.pointer_up()
  expect tap_times(tab) == "500 1500 60000"
  tab.click("Undo")
  expect tap_times(tab) == "500 1500 4000"
}

test "a handle takes the time where it's dropped, unless it was beyond the end and still is" {
  set_time_limit(4m)
  (knob, label) =
    each((Knob.timeout(2), "Seats timeout"), (Knob.latest_tap(6), "Latest tap on Continue"))
  pointer = each(Pointer.mouse, Pointer.finger)
  tab = open_at(1440, 900)
  tab.set_frame_rate(10)
  var rng = random.new(1)
  for beyond in [-100, 0, 1, 10, 5000, 55_000] {
    // Both count from Booking's response, which needn't be at a round time.
    origin = 380 + rng.below(10)
    (end, time) = (5000 - origin, 5000 - origin + beyond)
    var screen = copy check_in
    screen.change_block(6, button => tap_edits.set_varied(edit button, true))
    Knob.response(1).set(edit screen, origin)
    knob.set(edit screen, time)
    for (moved, down) in [(0, 12.0), (60, 0.0), (-500, 0.0)] {
      tab.store(:local, "design", json.encode(screen))
      drag_by(tab, pointer, label, pixels(tab, moved), down: down)
      if beyond > 0 and moved >= 0 {
        expect stored_screen(tab) == screen and tab.is_disabled("Undo")
      } else {
        // It's rounded to 10 ms, from a pointer that's placed to the pixel.
        dropped = tab.attribute(label, "aria-valuenow")?.to_int() else panic("it has a time")
        expect (dropped - min(min(time, end) + moved, end)).abs() <= 10
      }
    }
  }
}
