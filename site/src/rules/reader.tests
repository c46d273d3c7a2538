import ./examples { check_in }

test "a design reads back as it was written" {
  expect read_design(json.encode(check_in)) == check_in
}

test "a design that's been damaged is refused" {
  (from, to) = each(
    (`"needs":[2]`, `"needs":[9]`),
    (`"needs":[2]`, `"needs":[2,2]`),
    (`"after":1`, `"after":2`),
    (`"after":1`, `"after":3`),
    (`"id":6`, `"id":5`),
    (`"fast":80`, `"fast":8000`),
    (`"delay":380`, `"delay":-1`),
    (`"kind":"button"`, `"kind":"offer"`),
  )

  expect read_design(json.encode(check_in).replace(from, to)) is none
}

expect read_design(`{"name": "some other file"}`) is none
