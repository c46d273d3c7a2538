import test_tabs { css, open_tab, wait }
import ../driving { enter, open_with, vary }
import ../reading { phases, style, verdict }
import ../rules/design { Block, Design }
import ../rules/examples

with test_tabs

test "the page opens on the missed tap, beside a fast and a slow version" {
  tab = open_tab("/")
  expect phases(tab, "fast") == "content content content content content content"
  expect phases(tab, "slow") == "content content content placeholder blank content"
  expect style(tab, "#own [data-block='6']").contains("--top: 506;")
  expect style(tab, "#slow [data-block='6']").contains("--top: 324;")
  expect style(tab, "#slow [data-block='4']").contains("--height: 72")
}

test "each version says when it settles and what goes wrong" {
  tab = open_tab("/")
  expect tab.texts(css(".version h2"))
    == ["Fast settles at 230 ms", "Your run settles at 1,680 ms", "Slow settles at 3,900 ms"]
  expect verdict(tab, "fast") == ["Steady"]
  expect verdict(tab, "own")
    == ["Passenger blinks for 130 ms", "Continue moves 98 px, 200 ms before the tap"]
  expect verdict(tab, "slow") == ["Continue moves 84 px, 400 ms before the tap"]
}

test "a kiosk draws the skeleton, the spinner or the error that a block calls for" {
  tab = open_tab("/")
  tab.type("Playhead", "1000")
  expect tab.count(css("#slow [data-block='2'] .bones")) == 1
  expect style(tab, "#slow [data-block='3']").contains("--height: 56")
  expect tab.texts(css("#slow [data-block='4']")) == ["Loading…"]
  expect tab.count(css("#slow .content")) == 1
  tab.type("Playhead", "4700")
  expect tab.texts(css("#slow [data-block='4']")) == ["Sorry, this didn't load"]
}

test "a block that's still blank draws nothing" {
  tab = open_tab("/")
  tab.type("Playhead", "890")
  expect tab.texts(css("#own [data-block='5']")) == [""]
  tab.type("Playhead", "900")
  expect tab.has_text(css("#own [data-block='5']"), "Buy £249")
}

test "the finger waits where the passenger aimed, and lands at the moment of the tap" {
  tab = open_tab("/")
  for (time, aiming, landed) in [("1370", 0, 0), ("1380", 1, 0), ("1870", 1, 0), ("1880", 1, 1)] {
    tab.type("Playhead", time)
    expect tab.count(css("#own .finger")) == aiming and tab.count(css("#own .landed")) == landed
  }

  // Continue was 98 px above where it ends up, at 506, and is 56 px tall.
  expect style(tab, "#own .finger").contains("--top: 436")
}

test "a tap that falls between two blocks is a miss" {
  tab = open_tab("/")
  tab.type("Height", "106")
  expect tab.texts(css("#own .finger.missed")) == ["Missed! Tapped nothing"]
}

test "an error that flashes and a button that's pulled up are put into words" {
  tab = open_tab("/")
  tab.click("Skeleton")
  tab.click("Edit Seats")
  enter(tab, "Times out after", "1200")
  expect verdict(tab, "own")[1..] == ["Continue moves 98 px, 300 ms before the tap"]
  tab.click("Let a late response replace the error")
  expect verdict(tab, "own").has("Seat map flashes an error for 100 ms")
}

test "each kiosk names its blocks that end in an error, but not one that a late response mends" {
  tab = open_tab("/")
  expect tab.texts(css("#slow .errors")) == ["Seat map ends in an error"]
  expect tab.count(css(".verdict .errors")) == 1

  tab.click("Edit Booking")
  enter(tab, "Times out after", "100")
  expect tab.texts(css("#own .errors")) == ["Flight, Passenger, Seat map, Continue end in an error"]
  expect tab.count(css("#fast .errors")) == 0
}

test "the note of a tap on Print tag doesn't hide Cancel" {
  tab = open_with(examples.bag_drop)
  note = tab.bounding_box(css("#fast .finger span", text: "Tapped Print tag"))
  expect not note.overlaps(tab.bounding_box(css("#fast .content b", text: "Cancel")))
}

// The smallest buttons, with the longest names, which are all tapped at once.
fn buttons(count: Int) -> Design {
  button = Block { id: 0, name: "W".repeat(40), kind: :button, height: 40, tap_after: 1500 }
  Design(blocks: List.filled_by(count, id => Block { ..button, id }))
}

test "a tap's note covers no block, no other note and none of the stage's words" {
  set_time_limit(2m)
  tab = open_with(each(examples.check_in, examples.bag_drop, buttons(2), buttons(24)))
  tab.type("Playhead", "1880")
  for (width, height) in [(390, 800), (834, 1194), (1194, 834), (1920, 1080)] {
    tab.resize(width, height)
    wait(50ms)
    stage = tab.bounding_box(css(".stage"))
    others = tab.bounding_boxes(css(".slot, .verdict, .version h2"))
    notes = tab.bounding_boxes(css(".finger span"))
    expect notes.size >= 2
    for i, note in notes {
      expect not others.any(it => it.overlaps(note)) and not notes[..i].any(it => it.overlaps(note))
      expect stage.x <= note.x and note.x + note.width <= stage.x + stage.width
    }
  }
}

test "each kiosk lists the moves that catch any tap of a range, but plays your tap alone" {
  tab = open_tab("/")
  vary(tab, "Continue")
  expect verdict(tab, "own") == [
    "Passenger blinks for 130 ms",
    "Continue moves 84 px for taps from 500 to 519 ms",
    "Continue moves 84 px for taps from 520 to 1,019 ms",
    "Continue moves 98 px for taps from 1,300 to 1,799 ms",
  ]

  expect verdict(tab, "fast") == [
    "Continue moves 84 px for taps from 500 to 519 ms",
    "Continue moves 182 px for taps from 500 to 649 ms",
  ]

  expect tab.texts(css("#fast .finger")) == ["Tapped Continue"]
  expect tab.texts(css("#own .finger")) == ["Missed! Tapped Upgrade"]

  // A move that doesn't catch your tap is shown at its own moment.
  tab.click("Continue moves 84 px for taps from 520 to 1,019 ms")
  expect tab.texts(css(".clock")) == ["900 ms"]
  enter(tab, "Earliest tap", "519")
  expect verdict(tab, "own")[1] == "Continue moves 84 px for the tap at 519 ms"
}
