// What's been typed in a field, and not yet taken.
import browser

fn focused_field() -> HTMLElement? {
  document.query_selector("main input:focus:read-write")?.as<HTMLElement>()
}

pub fn is_open() -> Bool { focused_field() is not none }

// Takes it, by leaving the field. A mouse's press does that by itself, but a finger's drag doesn't.
// For an edit, call `document.change_after_entry`, which does this first.
pub fn finish() {
  field = focused_field() else return
  field.blur()

  // The field reports its entry after the current handler, from what's drawn by then.
  await next_draw()
}
