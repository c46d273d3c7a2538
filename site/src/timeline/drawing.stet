// An empty track, on which a drag draws a new request from its sending to its response.
import extra/sortable/dragging
import ../rules/design { Ms, round_ms }
import ../state/entry
import ../state/parts
import ../state/runs
import ../words
import ./handle { time_at }

// The moment at which the drag began, and the request that it would make if it ended now.
data Stroke { start: F64, pause: Ms, delay: Ms }

var stroke: Stroke? = none

live drag = dragging.drag<F64>(
  on.lift: reach(value),
  on.follow: follow(),
  on.drop: finish(),
  on.cancel: @stroke = none,
)

fn moment_at(client_x: F64) -> F64 { min(time_at(client_x), F64(runs.scale.span)) }

fn reach(start: F64) {
  end = moment_at(@drag.pointer.x)
  pause = round_ms(min(start, end))
  @stroke = Stroke { start, pause, delay: round_ms(max(start, end) - F64(pause)) }
}

fn follow() {
  if @stroke is some(stroke) { reach(stroke.start) }
}

action finish() {
  queue if running

  drawn = replace(edit @stroke, none) else return
  if drawn.delay == 0 { return }
  await entry.finish()
  parts.add_request(drawn.pause, drawn.delay)
}

task cancel_at_escape {
  run while @stroke is not none

  await Window.wait_for_key("Escape")
  @drag.stop()
  @stroke = none
}

pub view DrawingTrack() {
  <div
    class="track"
    id="drawing"
    on.pointerdown={@drag.begin(moment_at(event.client_x), event.handle, on_handle: true)}
  >
    if @stroke is some(stroke) {
      <span
        class="stretch stroke"
        style.--from={stroke.pause}
        style.--until={stroke.pause + stroke.delay}
      >
        {words.ms(stroke.delay)}
      </span>
    } else {
      <span class="hint">"Drag along this line to draw a request"</span>
    }
  </div>
}
