// Why each kind of finding needs the setting that its fix takes away.
part of batch

proof fn shift_was_open(screen: Design, lanes: [Lane], found: Finding) {
  require lanes.map(lane => lane.block) == screen.blocks
  require sight.is_true_shift(lanes, screen.checks, found)
  claim leaves_open(screen, found.problem)
}

proof fn flicker_was_open(screen: Design, lanes: [Lane], found: Finding) {
  require lanes.map(lane => lane.block) == screen.blocks
  require every lane in lanes {
    promises.placeholder_stays(lane) and network.names_allowed_request(lane.wait, screen.requests)
  }

  require sight.is_true_flicker(lanes, screen.checks, found)
  claim leaves_open(screen, found.problem)

  prove every lane in lanes {
    if sight.is_brief(lane, :placeholder, found.from, found.until, screen.checks) {
      lane.block.placeholder is some(shown) and shown.minimum < screen.checks.blink
    }
  } by {
    prove lane.phase_at(found.from) == :placeholder and lane.phase_at(found.until) != :placeholder
  }

  prove every lane in lanes {
    if sight.is_brief(lane, :error, found.from, found.until, screen.checks) {
      not (lane.wait is :failed(_))
    }
  } by {
    prove lane.phase_at(found.from) == :error and lane.phase_at(found.until) == :content
  }
}
