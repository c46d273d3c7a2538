import test_tabs { css, open_tab }
import ../reading { clock, drawn, enter, hold_and_move, number_in, open_with, phases, verdict }
import ../rules/examples { check_in }

with test_tabs

test "the kiosks follow a dragged response, and replay when it's dropped" {
  tab = open_tab("/")
  hold_and_move(tab, "[data-request='2']", 1680, 1000)
  expect clock(tab) == 1000
  expect verdict(tab, "own") == ["Passenger blinks for 130 ms"]
  tab.pointer_up()
  expect tab.is_visible("Pause") and clock(tab) < 500
  expect tab.texts(css(".reading")) == ["380 ms", "620 ms", "900 ms"]
  expect verdict(tab, "slow") == ["Continue moves 84 px, 400 ms before the tap"]
}

test "a response that's dragged past its timeout replaces the error only where that's allowed" {
  tab = open_tab("/")
  hold_and_move(tab, "[data-request='2']", 1680, 3500)
  tab.pointer_up()
  hold_and_move(tab, "[data-request='3']", 900, 3500)
  tab.pointer_up()
  expect tab.texts(css(".reading"))[1..]
    == ["3,120 ms, late and ignored", "3,500 ms, late but allowed"]
  expect drawn(tab, "[data-request='2'] .bar") == "380 2880"
  expect drawn(tab, "[data-request='2'] .overdue") == "2880 3500"
  tab.type("Playhead", "3000")
  expect phases(tab, "own") == "content content content error error content"
  tab.type("Playhead", "4000")
  expect phases(tab, "own") == "content content content error content content"
}

test "a request isn't sent when the one that it follows is too late" {
  tab = open_tab("/")
  hold_and_move(tab, "[data-request='1']", 380, 3500)
  expect tab.is_visible("Never sent, because Booking failed")
}

test "Escape puts a dragged response back" {
  tab = open_tab("/")
  hold_and_move(tab, "[data-request='2']", 1680, 100)
  expect drawn(tab, "[data-request='2'] .response") == "380"
  tab.press("escape")
  tab.pointer_up()
  expect drawn(tab, "[data-request='2'] .response") == "1680"
}

test "the arrow keys move each kind of handle" {
  tab = open_tab("/")
  tab.press_in("Booking response", "shift+right")
  tab.press_in("Pause before Seats", "right")
  tab.press_in("Seats timeout", "shift+left")
  tab.press_in("Tap on Continue", "left")
  tab.press_in("Pause before Offers", "left")
  expect drawn(tab, "[data-request='2'] .response") == "1790"
  expect drawn(tab, "[data-request='2'] .deadline") == "2890"
  expect drawn(tab, "[data-request='3'] .response") == "900"
  expect drawn(tab, ".tap") == "1970"
}

test "a finger drags a response, and a touch that's interrupted puts it back" {
  tab = open_tab("/")
  track = css("[data-request='3']")
  second = tab.bounding_box(track).width / 5.0
  tab.finger_down(track, 0.9 * second, 13.0)
  tab.finger_move(track, 2.0 * second, 13.0)
  expect drawn(tab, "[data-request='3'] .response") == "2000"
  tab.cancel_touch()
  expect drawn(tab, "[data-request='3'] .response") == "900" and tab.is_disabled("Undo")
}

test "a response stops at the end of its track, which grows once it's dropped" {
  tab = open_tab("/")
  hold_and_move(tab, "[data-request='3']", 900, 5060)
  expect drawn(tab, "[data-request='3'] .response") == "5000" and tab.count(css(".tick")) == 10
  tab.pointer_up()
  expect tab.count(css(".tick")) == 11
  tab.click("Undo")
  expect drawn(tab, "[data-request='3'] .response") == "900" and tab.is_disabled("Undo")
}

test "a timeout that's nudged past the end of its track can be nudged back" {
  tab = open_tab("/")
  tab.focus("Booking timeout")
  for _ in 0..25 { tab.press("shift+right") }
  for _ in 0..10 { tab.press("shift+left") }
  expect tab.count(css("[data-request='1'] .deadline")) == 1
  expect drawn(tab, "[data-request='1'] .deadline") == "4500"
}

test "a timeout that's dragged to the end of its track can be dragged back" {
  tab = open_tab("/")
  tab.click("Edit Booking")
  enter(tab, "In your run", "385")
  hold_and_move(tab, "[data-request='2']", 2885, 5060)
  tab.pointer_up()
  expect tab.count(css("[data-request='2'] .deadline")) == 1
  hold_and_move(tab, "[data-request='2']", 4995, 3992)
  expect drawn(tab, "[data-request='2'] .deadline") == "3995"
}

test "whatever its time, every kind of handle is on its track and goes on taking the keys" {
  (knob, label) = each(
    (Knob.pause(2), "Pause before Seats"),
    (Knob.response(2), "Seats response"),
    (Knob.timeout(2), "Seats timeout"),
    (Knob.tap(6), "Tap on Continue"),
  )

  // Seats is sent, and Continue appears, 4,620 ms before the end of the example's timeline.
  time: Ms = each(0, 4620, 4630, 59_900)
  var screen = copy check_in
  knob.set(edit screen, time)
  tab = open_with(screen)
  tab.focus(label)
  for (key, moved) in [("shift+right", time + 100), ("shift+left", time)] {
    tab.press(key)
    expect tab.attribute(label, "aria-valuenow") == "{moved}"
    at = number_in(tab, "[aria-label='{label}']", "--at")
    expect 0 <= at <= number_in(tab, ".timeline", "--span")
  }
}

test "a distant timeout waits faintly at the end of its track, and is dragged from there" {
  tab = open_tab("/")
  tab.click("Edit Seats")
  enter(tab, "Times out after", "30000")
  expect drawn(tab, ".deadline.beyond") == "5000"
  tab.click("Seats timeout")
  expect tab.value("Times out after") == "30000"
  hold_and_move(tab, "[data-request='2']", 4995, 3995)
  tab.pointer_up()
  expect tab.value("Times out after") == "3620" and tab.count(css(".beyond")) == 0
}
