// Draws one run at one moment, as the passenger would see it.
import icons { Icon }
import ../rules/design { Block }
import ../rules/layout
import ../rules/run { Run }
import ../rules/schedule { Phase }
import ./content { Content }

// The style sheet scales the kiosk's own pixels to the room that it has.
pub view Kiosk(run: Run, time: Int) {
  live lanes = run.played.lanes

  <div class="stand" aria-hidden="true">
    <div class="screen" style.--tall={layout.screen_height(@lanes.map(lane => lane.block))}>
      for index, lane in @lanes key lane.block.id {
        phase = lane.phase_at(time)
        <div
          class="slot"
          data-block={lane.block.id}
          data-phase={phase}
          style.--top={layout.top_at(@lanes, index, time)}
          style.--height={layout.height_in(lane.block, phase)}
        >
          <Face block={lane.block} phase={phase}/>
        </div>
      }
    </div>
  </div>
}

view Face(block: Block, phase: Phase) {
  match phase {
    :blank => {}
    :placeholder if block.placeholder?.style == :skeleton => <div class="bones"><i></i><i></i></div>
    :placeholder => <div class="waiting"><i></i>"Loading…"</div>
    :error => <div class="failure">
      <Icon name={icons.triangle_alert}/>"Sorry, this didn't load"
    </div>
    :content => <Content block={block}/>
  }
}
