import test_tabs { css, open_tab, wait }
import ./driving { enter, vary }

with test_tabs

test "the page fits its window, and the tracks line up with the ruler" {
  (width, height) = each((390, 800), (1280, 720))
  tab = open_tab("/")
  tab.resize(width, height)
  wait(50ms)
  expect not tab.overflows_horizontally(css("html"))

  ruler = tab.bounding_box(css("#axis"))
  response = tab.bounding_box("Seats response")
  content = tab.bounding_box(css("[data-lane='4'] [data-phase='content']"))
  expected = ruler.x + ruler.width * 1680.0 / 5000.0
  expect (response.x + response.width / 2.0 - expected).abs() < 1.0
  expect (content.x - expected).abs() < 1.0

  wire = tab.bounding_box(css(".wire[data-hue='2']"))
  expect wire.overlaps(response) and wire.overlaps(tab.bounding_box("Seat map waits for Seats"))
}

test "turning a tablet keeps a name that's being typed" {
  tab = open_tab("/")
  tab.resize(1194, 834)
  tab.type("Name", "Cabin")
  tab.resize(834, 1194)
  wait(50ms)
  expect tab.value("Name") == "Cabin"
  tab.click(css("h1"))
  expect tab.is_visible("Edit Cabin")
}

test "an unfinished entry in any field outlasts any change of layout" {
  set_time_limit(3m)
  (part, fields): (Str, List<Str>) = each(
    ("Seat map", ["Appears after", "Stays at least"]),
    ("Continue", ["Earliest tap", "Your tap", "Latest tap"]),
    ("Seats", ["And a pause of", "Fastest", "In your run", "Slowest", "Times out after"]),
  )

  tab = open_tab("/")
  tab.click("Edit {part}")
  if part == "Continue" { tab.click("Passengers vary") }
  expect tab.count(css(".inspector [inputmode]")) == fields.size

  // Each of these sizes has the other layout, by its width or by its height.
  var number = 450
  for field in fields + ["Name"] {
    for (width, height) in [(834, 1194), (1194, 834), (1194, 500), (1194, 834)] {
      number += 1
      tab.type(field, "{number}")
      tab.resize(width, height)
      wait(50ms)
      expect tab.count(css(if height == 834 { ".large" } else { ".compact" })) == 1
      expect tab.value(field) == "{number}"
      tab.click(css("h1"))
      expect (tab.stored(:local, "design") else "").contains("{number}")
    }
  }
}

test "a resize that keeps the layout leaves an entry unfinished" {
  tab = open_tab("/")
  tab.type("Name", "Cab")
  tab.resize(1194, 834)
  wait(50ms)
  expect tab.is_focused("Name") and tab.value("Name") == "Cab" and tab.is_disabled("Undo")
}

test "the longest times fit in a range's fields" {
  tab = open_tab("/")
  vary(tab, "Continue")
  enter(tab, "Earliest tap", "60000")
  for field in ["Earliest tap", "Your tap", "Latest tap"] {
    expect not tab.overflows_horizontally(css("input[aria-label='{field}']"))
  }
}

test "the timeline's key leaves room for all of the example's lines" {
  (width, height) = each((1280, 720), (1440, 900))
  tab = open_tab("/")
  tab.resize(width, height)
  wait(50ms)
  last = tab.bounding_box("Add block")
  expect last.y + last.height / 2.0 < F64(height) - 10.0
}
