// Ways for the page tests to open the page and work its controls. pointing.tests has the drags.
import json
import test_tabs { BrowserTab, css, open_blank_tab }
import ./reading { block_names }
import ./rules/design { Block, Design }

// Opens the page in a browser that has this screen saved.
pub fn open_with(screen: Design) -> BrowserTab {
  tab = open_blank_tab()
  tab.store(:local, "design", json.encode(screen))
  tab.visit("/")
  tab
}

// A new tab on the check-in, in a window of this size.
pub fn open_at(width: Int, height: Int) -> BrowserTab {
  tab = open_blank_tab()
  tab.resize(width, height)
  tab.visit("/")
  tab
}

pub fn enter(tab: BrowserTab, field: Str, text: Str) {
  tab.type(field, text)
  tab.press("enter")
}

// Flips a button's "Passengers vary".
pub fn vary(tab: BrowserTab, button: Str) {
  tab.click("Edit {button}")
  tab.click("Passengers vary")
}

// Flips a block's "Appears with the block above".
pub fn join(tab: BrowserTab, block: Str) {
  tab.click("Edit {block}")
  tab.click("Appears with the block above")
}

pub fn set_error_limit(tab: BrowserTab, percent: Int) {
  tab.click("What counts")
  tab.type("Runs that may end in an error", "{percent}")
  tab.press("escape")
}

// Opens a file that has these contents.
pub fn choose_file(tab: BrowserTab, contents: [u8]) {
  tab.add_file("screen.json", "application/json", contents)
  tab.type(css("input[type=file]"), "screen.json")
}

// Chooses one of the screens that New offers.
pub fn start(tab: BrowserTab, choice: Str) {
  tab.click("New")
  tab.click(choice)
}

// Chooses an earlier screen from New.
pub fn go_back_to(tab: BrowserTab, name: Str) {
  tab.click("New")
  tab.click(css(".earlier span", text: name))
}

// The names of the earlier screens that New lists. It opens the menu, and closes it again.
pub fn listed_screens(tab: BrowserTab) -> List<Text> {
  tab.click("New")
  names = tab.texts(css(".earlier span"))
  tab.press("escape")
  names
}

pub fn rename_heading(tab: BrowserTab, name: Str) {
  tab.click("Edit {block_names(tab)[0]}")
  enter(tab, "Name", name)
}

// A screen that has only a heading, by which it's listed.
pub fn titled(name: Str) -> Design {
  Design(blocks: [Block { id: 1, name, kind: :heading, height: 44 }])
}
