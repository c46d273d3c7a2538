import json { Json }
import ./design { Block, Request }
import ./examples { check_in }
import ./samples { Sketch }

// A design's fields, without its rules.
data File { requests: List<Request>, blocks: List<Block> }
File is Json

test "a design reads back as it was written" {
  expect read_design(json.encode(check_in)) == check_in
  expect read_file(json.encode(check_in)) == check_in
}

test "a design that's been damaged is refused" {
  (from, to) = each(
    (`"needs":[2]`, `"needs":[9]`),
    (`"needs":[2]`, `"needs":[2,2]`),
    (`"after":1`, `"after":2`),
    (`"after":1`, `"after":3`),
    (`"after":1`, `"after":9`),
    (`"id":6`, `"id":5`),
    (`"fast":80`, `"fast":8000`),
    (`"delay":380`, `"delay":-1`),
    (`"error_percent":25`, `"error_percent":101`),
    (`"error_percent":25`, `"error_percent":-1`),
    (`"error_percent":25`, `"error_percent":2.5`),
    (`"kind":"button"`, `"kind":"offer"`),
  )

  expect read_design(json.encode(check_in).replace(from, to)) is none
  expect read_file(json.encode(check_in).replace(from, to)) fails json.Error { .. }
}

expect read_design(`{"name": "some other file"}`) is none

test "two requests can't share an id" {
  text = json.encode(Design(requests: [check_in.requests[0], check_in.requests[2]]))
  expect read_design(text) is not none and read_design(text.replace(`"id":3`, `"id":1`)) is none
}

test "a file may have 12 requests and 24 blocks, and no more" {
  (requests, blocks, fits) = each((12, 24, true), (13, 24, false), (12, 25, false))
  file = File {
    requests: List.filled_by(requests, id => Request { ..check_in.requests[0], id }),
    blocks: List.filled_by(blocks, id => Block { ..check_in.blocks[0], id }),
  }

  expect (read_design(json.encode(file)) is not none) == fits
  if not fits { expect read_file(json.encode(file)) fails json.Error { .. } }
}

test "every export opens again" (sketch: Sketch, checks: design.Checks) {
  screen = sketch.design(checks: checks)
  expect read_file(json.encode(screen)) == screen
}

test "a screen from before there was a limit on errors opens with 25%, from a file or the browser" {
  text = json.encode(check_in).replace(`,"error_percent":25`, "")
  expect text.ends_with(`"checks":{"blink":300,"aim":500}}`)
  expect read_file(text) == check_in and read_design(text) == check_in
}

test "a screen that's saved in the browser still opens if it has an unknown field" {
  expect read_design(json.encode(check_in).replace(`"aim"`, `"colour":1,"aim"`)) == check_in
}

test "a screen from before there were groups opens with none, from a file or the browser" {
  text = json.encode(check_in).replace(`,"joins_above":false`, "")
  expect not text.contains("joins_above")
  expect read_file(text) == check_in and read_design(text) == check_in
}
