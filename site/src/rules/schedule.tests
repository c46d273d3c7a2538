import ./outcome { Timeout }

const spinner = Placeholder { style: :spinner, delay: 200, minimum: 500 }

fn story(placeholder: Placeholder?, wait: Outcome) -> Text {
  spells = Schedule(placeholder, wait).spells()
  spells.map(spell => "{spell.phase.name} {spell.from}").join(", ")
}

fn timeout(at: Int) -> Timeout { Timeout { at, request: 1 } }

test "a placeholder doesn't appear if the response beats its delay, or ties with it" {
  expect story(spinner, :on_time(199)) == "content 199"
  expect story(spinner, :on_time(200)) == "content 200"
  expect story(none, :on_time(900)) == "content 900"
}

test "content waits for the placeholder's minimum time, and no longer" {
  expect story(spinner, :on_time(201)) == "placeholder 200, content 700"
  expect story(spinner, :on_time(900)) == "placeholder 200, content 900"
}

test "an error waits for the placeholder's minimum time too" {
  expect story(spinner, :failed(timeout(300))) == "placeholder 200, error 700"
  expect story(spinner, :failed(timeout(100))) == "error 100"
}

test "an allowed late response replaces the error, or skips it if the placeholder is still up" {
  expect story(spinner, :recovered(timeout(800), 950)) == "placeholder 200, error 800, content 950"
  expect story(spinner, :recovered(timeout(300), 650)) == "placeholder 200, content 700"
}
