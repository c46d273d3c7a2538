// Draws one run at one moment, as the passenger would see it.
import icons { Icon }
import ../rules/design { Block }
import ../rules/layout
import ../rules/replay { Lane }
import ../rules/run { Run }
import ../rules/schedule { Phase }
import ../rules/taps { Tap }
import ../state/selection
import ./content { Content }

// How long a tap's mark stays on the screen, in milliseconds.
const tap_lingers = 900

// The style sheet scales the kiosk's own pixels to the room that it has.
pub view Kiosk(run: Run, time: Int, shows_selection: Bool) {
  live lanes = run.played.lanes

  <div class="stand" aria-hidden="true">
    <div
      class="screen"
      style.--tall={layout.screen_height(@lanes.map(lane => lane.block))}
      style.--rows={rows_for(@lanes)}
    >
      for index, lane in @lanes key lane.block.id {
        phase = lane.phase_at(time)
        <div
          class="slot"
          class.flickers={run.flickers(lane.block.id, time)}
          class.selected={shows_selection and selection.part == :block(lane.block.id)}
          data-block={lane.block.id}
          data-phase={phase}
          style.--top={layout.top_at(@lanes, index, time)}
          style.--height={layout.height_in(lane.block, phase)}
          role="presentation"
          on.click={selection.select(:block(lane.block.id))}
        >
          <Face block={lane.block} phase={phase} time={time}/>
        </div>
      }
      if @lanes.is_empty() { <p class="bare">"Add a block to begin."</p> }
      for tap in run.taps if tap.aimed_at <= time < tap.at + tap_lingers {
        <Finger tap={tap} lanes={@lanes} has_landed={time >= tap.at}/>
      }
    </div>
  </div>
}

// Each button that's to be tapped has a row under the screen, where its note can hide nothing.
fn rows_for(lanes: [Lane]) -> Int { lanes.count(lane => lane.block.tap_after is not none) }

view Face(block: Block, phase: Phase, time: Int) {
  match phase {
    :blank => {}
    :placeholder if block.placeholder?.style == :skeleton => <div class="bones"><i></i><i></i></div>
    :placeholder => <div class="waiting"><i style.--time={time}></i>"Loading…"</div>
    :error => <div class="failure">
      <Icon name={icons.triangle_alert}/>"Sorry, this didn't load"
    </div>
    :content => <Content block={block}/>
  }
}

// A ring where the passenger is aiming, and then a note of what they touched.
view Finger(tap: Tap, lanes: [Lane], has_landed: Bool) {
  <div class="finger" class.landed={has_landed} class.missed={tap.is_miss()} style.--top={tap.y}>
    <i></i>
    if has_landed {
      touched = if tap.hit is some(index) { lanes[index].block.name } else { "nothing" }
      <span style.--row={rows_for(lanes[..tap.button])}>
        if tap.is_miss() { "Missed! Tapped {touched}" } else { "Tapped {touched}" }
      </span>
    }
  </div>
}
