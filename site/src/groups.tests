// Works groups through the page: the switch, the kiosks, the tracks and the batch.
import test_tabs { BrowserTab, css, open_tab, role }
import ./driving { choose_file, enter, join, open_with, vary }
import ./reading { drawn, number_in, phases, tile_counts, verdict }
import ./rules/design { Id }
import ./rules/examples

with test_tabs

const switch = "Appears with the block above"

// When a block's track has its content begin.
fn appears(tab: BrowserTab, block: Id) -> Int {
  number_in(tab, "[data-lane='{block}'] [data-phase='content']", "--from")
}

// What a kiosk shows just before a moment, and then at it.
fn change_at(tab: BrowserTab, kiosk: Str, time: Int) -> List<Text> {
  tab.type("Playhead", "{time - 10}")
  before = phases(tab, kiosk)
  tab.type("Playhead", "{time}")
  [before, phases(tab, kiosk)]
}

fn open_with_three_joined() -> BrowserTab {
  tab = open_tab("/")
  for block in ["Upgrade", "Continue"] { join(tab, block) }
  tab
}

test "Seat map, Upgrade and Continue come in together, and no tap misses" {
  tab = open_with_three_joined()
  expect [3, 4, 5, 6].map(block => appears(tab, block)) == [380, 1680, 1680, 1680]
  expect drawn(tab, "[data-lane='6'] .tap") == "3180"
  tab.type("Playhead", "3180")
  expect tab.texts(css("#own .finger")) == ["Tapped Continue"]
  expect change_at(tab, "own", 1680) == [
    "content content content placeholder blank blank",
    "content content content content content content",
  ]

  expect change_at(tab, "fast", 230) == [
    "content content content blank blank blank",
    "content content content content content content",
  ]

  if each(false, true) { vary(tab, "Continue") }
  expect tile_counts(tab) == "136 steady, 64 only flicker, 0 only move a button, 0 have a miss"
  expect tab.has_text(css(".report"), "25 runs end in an error")
}

test "on the slow kiosk two of them time out, and Continue waits for the later timeout" {
  tab = open_with_three_joined()
  expect [2500, 3000, 3900].flat_map(time => change_at(tab, "slow", time)) == [
    "content content content placeholder blank blank",
    "content content content placeholder error blank",
    "content content content placeholder error blank",
    "content content content placeholder content blank",
    "content content content placeholder content blank",
    "content content content error content content",
  ]
}

test "a block whose response is in shows its spinner while it waits for its group" {
  tab = open_with_three_joined()
  tab.click("Edit Upgrade")
  tab.click("Spinner")
  enter(tab, "Appears after", "1500")
  expect tab.value("Stays at least") == "0"
  expect drawn(tab, "[data-lane='5'] [data-phase='placeholder']") == "1500 1680"
  expect verdict(tab, "own") == ["Passenger blinks for 130 ms", "Upgrade blinks for 180 ms"]
  enter(tab, "Appears after", "1680")
  expect tab.count(css("[data-lane='5'] [data-phase='placeholder']")) == 0
  expect verdict(tab, "own") == ["Passenger blinks for 130 ms"]
}

test "Continue can be joined to Upgrade alone, and Seat map still moves them" {
  tab = open_tab("/")
  join(tab, "Continue")
  expect (appears(tab, 5), appears(tab, 6)) == (900, 900)
  expect change_at(tab, "fast", 100) == [
    "content content content blank blank blank",
    "content content content blank content content",
  ]
  expect change_at(tab, "slow", 2500) == [
    "content content content placeholder blank blank",
    "content content content placeholder error content",
  ]

  expect tile_counts(tab) == "120 steady, 66 only flicker, 0 only move a button, 14 have a miss"
  expect tab.texts(css(".misses p, .misses li"))
    == ["Continue: 7.0% of taps miss", "7.0% hit Upgrade"]
}

test "after a removal the switch joins the next block up, and it's undone, saved and exported" {
  tab = open_tab("/")
  join(tab, "Continue")
  tab.click("Edit Upgrade")
  tab.click("Remove Upgrade")
  expect appears(tab, 6) == 1680
  tab.click("Undo")
  expect appears(tab, 6) == 900
  tab.reload()
  expect appears(tab, 6) == 900

  tab.click("Export")
  file = tab.downloads()[0].body
  older =
    file.replace(`"joins_above":true`, `"joins_above":false`).replace(`,"joins_above":false`, "")
  expect not older.contains("joins_above")
  choose_file(tab, older)
  expect appears(tab, 6) == 380
  choose_file(tab, file)
  expect appears(tab, 6) == 900
}

test "flipping the switch is one step to undo" {
  tab = open_tab("/")
  join(tab, "Continue")
  tab.click("Undo")
  expect not tab.is_checked(switch) and appears(tab, 6) == 380 and tab.is_disabled("Undo")
}

test "a new block isn't joined, and takes the place of the one above a joined button" {
  tab = open_tab("/")
  join(tab, "Continue")
  tab.click("Add block")
  tab.click(role(:menuitem, "Notice"))
  expect not tab.is_checked(switch)
  expect [5, 7, 6].map(block => appears(tab, block)) == [900, 380, 380]
}

test "a boarding pass that needs nothing waits for the notice, until it's moved to the top" {
  tab = open_with(examples.bag_drop)
  join(tab, "Boarding pass")
  expect tab.attribute("Waits for", "placeholder") == "Nothing but its group"
  expect (appears(tab, 2), appears(tab, 3)) == (1500, 1500)
  expect drawn(tab, "[data-lane='6'] .tap") == "1750"
  tab.type("Playhead", "1750")
  expect tab.texts(css("#own .finger")) == ["Missed! Tapped Boarding pass"]
  expect change_at(tab, "slow", 2000) == [
    "content blank blank placeholder content blank",
    "content error content placeholder content blank",
  ]

  tab.focus(css(".blocks li:nth-child(3) > button"))
  for press in ["space", "up", "up", "space"] { tab.press(press) }
  tab.type("Playhead", "0")
  for kiosk in ["fast", "own", "slow"] {
    expect tab.attribute(css("#{kiosk} [data-block='3']:first-child"), "data-phase") == "content"
  }

  expect tab.is_checked(switch) and tab.is_visible("This does nothing while it's the top block.")
  expect tab.attribute("Waits for", "placeholder") == "Nothing, so it shows at once"
}
