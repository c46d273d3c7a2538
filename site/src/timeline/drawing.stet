// An empty track, on which a drag draws a new request from its sending to its response.
import ../rules/design { Ms, round_ms }
import ../state/parts
import ../state/runs
import ../words
import ./track_drag { time_at, track_drag }

// A finger may stray this many pixels before it's clear which way it's going.
const wobble = 8.0

// Where on the timeline the drag began. A mouse's drag can't scroll the page.
data Start { moment: F64, can_scroll: Bool }

// The request that the drag would make if it ended now.
data Stroke { pause: Ms, delay: Ms }

var stroke: Stroke? = none

live drag = track_drag<Start>(on.follow: follow(), on.drop: drop(), on.end: @stroke = none)

fn moment_at(client_x: F64) -> F64 { min(time_at(client_x), F64(runs.scale.span)) }

fn begin(pointer: PointerEvent) {
  start = Start { moment: moment_at(pointer.client_x), can_scroll: pointer.touch or pointer.pen }
  @drag.begin(start, pointer)
}

fn follow() {
  press = @drag.press else return
  start = press.subject
  down = (@drag.pointer.y - press.at.y).abs()
  if start.can_scroll and down > (@drag.pointer.x - press.at.x).abs() {
    // The page can't scroll until the drag has been stopped.
    if down > wobble { @drag.cancel() } else { @stroke = none }
    return
  }

  end = moment_at(@drag.pointer.x)
  pause = round_ms(min(start.moment, end))
  @stroke = Stroke { pause, delay: round_ms(max(start.moment, end) - F64(pause)) }
}

fn drop() {
  drawn = @stroke else return
  if drawn.delay > 0 { parts.add_request(drawn.pause, drawn.delay) }
}

pub view DrawingTrack() {
  <div class="track" id="drawing" on.pointerdown={begin(event)}>
    if @stroke is some(stroke) {
      <span
        class="stretch stroke"
        style.--from={stroke.pause}
        style.--until={stroke.pause + stroke.delay}
      >
        {words.ms(stroke.delay)}
      </span>
    } else {
      <span class="hint">"Drag along this line to draw a request"</span>
    }
  </div>
}
