// One block's track: what it shows when, in the designer's own run.
import icons { Icon }
import ../rules/replay { Lane }
import ../state/runs
import ./handle { Handle }
import ./wires { Joints }

pub view BlockTrack(lane: Lane) {
  <div class="track" data-lane={lane.block.id}>
    for spell in lane.schedule.spells() {
      <i
        class="stretch spell"
        data-phase={spell.phase}
        style.--from={spell.from}
        style.--until={spell.until else runs.scale.span}
      ></i>
    }
    for i, found in runs.own.findings key i {
      if found.problem.block() != lane.block.id { continue }
      <i
        class="stretch flag"
        class.shift={found.problem.is_shift()}
        style.--from={found.from}
        style.--until={found.until}
      ></i>
    }
    <Joints block={lane.block}/>
    if lane.schedule.content_at is some(appears) and lane.block.tap_after is some(after) {
      <Handle
        class="moment tap"
        knob={:tap(lane.block.id)}
        label="Tap on {lane.block.name}"
        origin={appears}
        value={after}
      >
        <Icon name={icons.pointer}/>
      </Handle>
    }
  </div>
}
