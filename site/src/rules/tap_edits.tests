import json
import ./design { Design }
import ./examples { check_in }
import ./reader { read_design, read_file }

fn button(tap: Ms, range: TapRange? = none) -> Block {
  Block { id: 1, name: "Continue", kind: :button, height: 56, tap_after: tap, tap_range: range }
}

fn varied(earliest: Ms, tap: Ms, latest: Ms) -> Block {
  button(tap, range: TapRange { earliest, latest })
}

test "a range starts as 500 to 4,000 ms, stretched to include your tap" {
  (earliest, tap, latest) = each((500, 1500, 4000), (0, 0, 4000), (500, 60_000, 60_000))
  var block = button(tap)
  set_varied(edit block, true)
  expect block == varied(earliest, tap, latest)
  set_varied(edit block, false)
  expect block == button(tap)
}

type Step = earliest(Ms) | tap(Ms) | latest(Ms)

test "your tap stops at an end, and an end carries along whatever it passes" (steps: List<Step>) {
  var block = varied(500, 1500, 4000), times: List<Ms> = [500, 1500, 4000]
  for step in steps {
    match step {
      :earliest(time) => {
        set_earliest(edit block, time)
        times = [time, max(time, times[1]), max(time, times[2])]
      }
      :tap(time) => {
        set_tap(edit block, time)
        times[1] = [times[0], time, times[2]].sorted()[1]
      }
      :latest(time) => {
        set_latest(edit block, time)
        times = [min(time, times[0]), min(time, times[1]), time]
      }
    }

    expect block == varied(times[0], times[1], times[2])
  }
}

test "a button that isn't tapped has no range, and can't be given one" {
  var block = varied(500, 1500, 4000)
  set_tapped(edit block, false)
  set_varied(edit block, true)
  set_earliest(edit block, 1)
  set_tap(edit block, 2)
  set_latest(edit block, 3)
  expect block.tap_after is none and block.tap_range is none
}

test "a file or a saved screen is refused if its range breaks a rule" {
  screen = Design(blocks: [varied(500, 1500, 4000)])
  text = json.encode(screen)
  expect read_file(text) == screen and read_design(text) == screen

  (from, to) = each(
    (`"earliest":500`, `"earliest":-1`),
    (`"earliest":500`, `"earliest":1501`),
    (`"earliest":500`, `"earliest":4001`),
    (`"earliest":500`, `"earliest":500.5`),
    (`"earliest":500,`, ""),
    (`"latest":4000`, `"latest":1499`),
    (`"latest":4000`, `"latest":60001`),
    (`"tap_after":1500,`, ""),
  )

  expect read_design(text.replace(from, to)) is none
  expect read_file(text.replace(from, to)) fails json.Error { .. }
}

test "the examples have no ranges, and nor has a file from before there were any" {
  expect (check_in.blocks + examples.bag_drop.blocks).all(block => block.tap_range is none)
  file = """
    \{"requests":[],"blocks":[\{"id":1,"name":"Continue","kind":"button","height":56,"needs":[],
    "keeps_space":false,"tap_after":1500}],"checks":\{"blink":300,"aim":500,"error_percent":25}}
    """

  expect read_file(file).blocks == [button(1500)] and read_design(file) == read_file(file)
}
