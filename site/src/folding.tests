import test_tabs { css }
import ./driving { open_with }
import ./pointing { press_at }
import ./reading { verdict }
import ./rules/design { Block, Design, Placeholder, Request, TapRange }

with test_tabs

// In every run, each of the spinners moves the button, 10 ms after the one above it.
fn jolted(spinners: Int, range: TapRange?) -> Design {
  above = List.filled_by(spinners, id => Block {
    id,
    name: "Notice",
    kind: :notice,
    height: 56,
    needs: [1],
    placeholder: Placeholder { style: :spinner, delay: 10 + 10 * id, minimum: 0 },
  })

  Design(
    requests: [Request { id: 1, name: "News", delay: 900, fast: 900, slow: 900, timeout: 900 }],
    blocks: above
      + [Block { id: 99, name: "Go", kind: :button, height: 56, tap_after: 400, tap_range: range }],
  )
}

const first_run = ".failures tr:has([aria-label='Replay run 1'])"

test "a long list of a range's moves is folded, on a kiosk and in the batch, and unfolds whole" {
  set_time_limit(2m)
  tab = open_with(jolted(13, TapRange { earliest: 0, latest: 60_000 }))
  all = List.filled_by(13, i => "Go moves 68 px for taps from {10 + 10 * i} to {509 + 10 * i} ms")

  expect verdict(tab, "own") == all[..4] and tab.texts(css("{first_run} .finding")) == all[..4]
  for place in ["#own", first_run] {
    tab.click(css("{place} .unfold", text: "Show all 13 problems"))
  }

  expect verdict(tab, "own") == all and tab.texts(css("{first_run} .finding")) == all
  tab.click(css("#own .unfold", text: "Show fewer"))
  expect verdict(tab, "own") == all[..4]
}

test "a dozen moves aren't folded, and nor is any list of a screen without ranges" {
  set_time_limit(2m)
  (spinners, range): (Int, TapRange?) =
    each((12, TapRange { earliest: 0, latest: 60_000 }), (23, none))
  tab = open_with(jolted(spinners, range))
  expect verdict(tab, "own").size == spinners and tab.count(css(".unfold")) == 0
  expect tab.count(css("{first_run} .finding")) == spinners
}

test "a click on a listed run's lines replays it, but one on its button only unfolds it" {
  set_time_limit(2m)
  tab = open_with(jolted(13, TapRange { earliest: 0, latest: 60_000 }))
  tab.resize(1440, 1200)
  for (part, replays) in [(".unfold", false), (".finding:first-child", true)] {
    (row, spot) = (tab.bounding_box(css(first_run)), tab.bounding_box(css("{first_run} {part}")))
    press_at(tab, :mouse, css(first_run), (spot.x - row.x + 8.0, spot.y - row.y + 8.0))
    expect tab.count(css("{first_run} .finding")) == 13 and tab.is_visible("Pause") == replays
  }
}
