// An empty track, on which a drag draws a new request from its sending to its response.
import extra/sortable/dragging
import ../rules/design { Ms, round_ms }
import ../state/parts
import ../state/runs
import ../words
import ./handle { time_at }

// Where the drag began and where it has got to.
var stroke: (Ms, Ms)? = none

live drag = dragging.drag<Ms>(
  on.lift: reach(value),
  on.follow: follow(),
  on.drop: finish(),
  on.cancel: @stroke = none,
)

fn moment_at(client_x: F64) -> Ms { round_ms(min(time_at(client_x), F64(runs.scale.span))) }

fn reach(start: Ms) { @stroke = (start, moment_at(@drag.pointer.x)) }

fn follow() {
  if @stroke is some((start, _)) { reach(start) }
}

fn finish() {
  (start, end) = replace(edit @stroke, none) else return
  if start != end { parts.add_request(min(start, end), (end - start).abs()) }
}

task cancel_at_escape {
  run while @stroke is not none

  await Window.wait_for_key("Escape")
  @drag.stop()
  @stroke = none
}

pub view DrawingTrack() {
  <div
    class="track"
    id="drawing"
    on.pointerdown={@drag.begin(moment_at(event.client_x), event.handle, on_handle: true)}
  >
    if @stroke is some((start, end)) {
      <span class="stretch stroke" style.--from={min(start, end)} style.--until={max(start, end)}>
        {words.ms((end - start).abs())}
      </span>
    } else {
      <span class="hint">"Drag along this line to draw a request"</span>
    }
  </div>
}
