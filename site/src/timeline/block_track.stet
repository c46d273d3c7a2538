// One block's track: what it shows when, in the designer's own run.
import icons { Icon }
import ../rules/design { Block, TapRange, max_ms }
import ../rules/replay { Lane }
import ../state/runs
import ../words
import ./group_marks { GroupMarks }
import ./handle { Handle }
import ./wires { Dots }

pub view BlockTrack(lane: Lane) {
  live flagged = runs.own.findings.filter(found => found.problem.block() == lane.block.id)

  <div class="track" data-lane={lane.block.id}>
    for spell in lane.schedule.spells() {
      <i
        class="stretch spell"
        data-phase={spell.phase}
        style.--from={spell.from}
        style.--until={spell.until else runs.scale.span}
      ></i>
    }
    for i, found in @flagged key i {
      <i
        class="stretch flag"
        class.shift={found.problem.is_shift()}
        style.--from={found.from}
        style.--until={found.until}
      ></i>
    }
    <GroupMarks lane={lane}/>
    <Dots block={lane.block}/>
    if lane.schedule.content_at is some(appears) and lane.block.tap_after is some(after) {
      <Taps block={lane.block} appears={appears} yours={after}/>
    }
  </div>
}

// Your tap, any range that it's in, and the taps that miss.
view Taps(block: Block, appears: Int, yours: design.Ms) {
  live missed = runs.own.tallies
      .first_where(it => runs.own.played.lanes[it.button].block.id == block.id)
      ?.stretches()
    else []

  if block.tap_range is some(range) {
    <Stretch class="stretch tap-range" appears={appears} taps={range}/>
    for i, taps in @missed key i {
      <Stretch
        class="stretch miss"
        appears={appears}
        taps={taps}
        role="img"
        aria-label="{block.name} is missed by {words.taps(taps)}"
        data-tip="Missed by {words.taps(taps)}"
      />
    }
    <Handle
      class="moment range-end earliest"
      knob={:earliest_tap(block.id)}
      label="Earliest tap on {block.name}"
      origin={appears}
      value={range.earliest}
    />
  }
  <Handle
    class="moment tap"
    class.missed={@missed.any(taps => taps.has(yours))}
    knob={:tap(block.id)}
    label="Your tap on {block.name}"
    origin={appears}
    value={yours}
    least={block.tap_range?.earliest else 0}
    most={block.tap_range?.latest else max_ms}
  >
    <Icon name={icons.pointer}/>
  </Handle>
  if block.tap_range is some(range) {
    <Handle
      class="moment range-end latest"
      knob={:latest_tap(block.id)}
      label="Latest tap on {block.name}"
      origin={appears}
      value={range.latest}
    />
  }
}

// It's cut off at the end of the timeline.
view Stretch(appears: Int, taps: TapRange, ...i) {
  <i
    style.--from={min(appears + taps.earliest, runs.scale.span)}
    style.--until={min(appears + taps.latest, runs.scale.span)}
    ...
  ></i>
}
