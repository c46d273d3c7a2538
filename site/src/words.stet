// How the page words times and findings.
import ./rules/design { Design, Id, TapRange }
import ./rules/findings { Finding, Problem }
import ./rules/shares { Share }

pub fn ms(time: Int) -> Text { "{time.with_commas()} ms" }

pub fn share(of: Share) -> Text {
  tenths = of.rounded()
  if tenths == 0 and of.part > 0 { "under 0.1%" } else { "{tenths / 10}.{tenths % 10}%" }
}

pub fn taps(range: TapRange) -> Text {
  if range.earliest == range.latest { return "the tap at {ms(range.latest)}" }
  "taps from {range.earliest.with_commas()} to {ms(range.latest)}"
}

pub fn finding(design: Design, found: Finding) -> Text {
  name = design.block_name(found.problem.block())
  length = ms(found.until - found.from)
  match found.problem {
    :blink(_) => "{name} blinks for {length}"
    :error_flash(_, _) => "{name} flashes an error for {length}"
    :shift(_, _) if found.caught is some(caught) =>
      "{name} moves {found.distance.abs()} px for {taps(caught)}"
    :shift(_, _) => "{name} moves {found.distance.abs()} px, {length} before the tap"
  }
}

pub fn cause(design: Design, problem: Problem) -> Text {
  name = design.block_name(problem.block())
  match problem {
    :blink(_) => "{name} blinks"
    :error_flash(_, late) => "{name} flashes an error when {design.request_name(late)} is late"
    :shift(_, pusher) => "{design.block_name(pusher)} moves {name}"
  }
}

pub fn lasting_errors(design: Design, blocks: [Id]) -> Text {
  names = blocks.map(id => Text(design.block_name(id))).join(", ")
  if blocks.size == 1 { "{names} ends in an error" } else { "{names} end in an error" }
}
