import test_tabs { BrowserTab, css, open_blank_tab, open_tab, role, wait }
import ../driving { open_at }
import ../reading { response_times }

with test_tabs

fn booking(tab: BrowserTab) -> Text { response_times(tab)[0] }

test "a burst of nudges is one step to undo and redo" {
  tab = open_tab("/")
  expect tab.is_disabled("Undo")
  for _ in 0..3 { tab.press_in("Booking response", "right") }
  wait(2s)
  tab.press_in("Booking response", "right")
  tab.click("Undo")
  expect booking(tab) == "410 ms"
  tab.click("Undo")
  expect booking(tab) == "380 ms" and tab.is_disabled("Undo")
  tab.click("Redo")
  expect booking(tab) == "410 ms"
}

test "quick nudges of two handles are two steps, and a new batch is neither a step nor saved" {
  tab = open_at(1440, 900)
  for key in ["up", "shift+down"] { tab.press_in("Booking response", key) }
  tab.press_in("Offers response", "up")
  expect response_times(tab) == ["290 ms", "1,300 ms", "910 ms"]
  tab.click("Undo")
  expect response_times(tab) == ["290 ms", "1,300 ms", "900 ms"]
  tab.click("Undo")
  expect response_times(tab) == ["380 ms", "1,300 ms", "900 ms"]

  tab.press("n")
  expect tab.is_visible("101 of 200 runs go wrong") and tab.is_disabled("Undo")
  tab.reload()
  expect tab.is_visible("100 of 200 runs go wrong")
}

test "an edit that changes nothing isn't a step" {
  tab = open_tab("/")
  tab.press_in("Pause before Offers", "left")
  expect tab.is_disabled("Undo")
}

test "the design outlasts a reload, and Undo can't erase another tab's work" {
  (tab, other) = (open_tab("/"), open_tab("/"))
  tab.press_in("Booking response", "right")
  other.press_in("Booking response", "right")
  expect booking(tab) == "400 ms" and tab.is_disabled("Undo")
  tab.reload()
  expect booking(tab) == "400 ms"
}

test "a saved design that can't be read gives the example, and says so" {
  tab = open_blank_tab()
  tab.store(:local, "design", "nonsense")
  tab.visit("/")
  expect booking(tab) == "380 ms"
  expect tab.has_text(role(:alert), "couldn't be read")
}

test "a block can't be tied to a request that another tab removes meanwhile" {
  (tab, other) = (open_tab("/"), open_tab("/"))
  is_removed = each(false, true)
  tab.type("Waits for", "off")
  tab.press("down")
  if is_removed {
    other.click("Edit Offers")
    other.click("Remove Offers")
  }

  tab.press_in("Waits for", "enter")
  tab.reload()
  expect tab.count(css("[data-request]")) == if is_removed { 2 } else { 3 }
  expect tab.count(css("[data-lane='4'] .dot[aria-pressed='true']"))
    == if is_removed { 1 } else { 2 }
}
