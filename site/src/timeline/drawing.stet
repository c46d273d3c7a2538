// An empty track, on which a drag draws a new request from its sending to its response.
import extra/sortable/dragging { Point }
import ../rules/design { Ms, round_ms }
import ../state/parts
import ../state/runs
import ../words
import ./handle { time_at }

// A finger may stray this many pixels before it's clear which way it's going.
const wobble = 8.0

// Where the drag began, in the window and on the timeline. A mouse's drag can't scroll the page.
data Press { at: Point, moment: F64, can_scroll: Bool }

// The request that the drag would make if it ended now.
data Stroke { pause: Ms, delay: Ms }

var press: Press? = none
var stroke: Stroke? = none

live drag = dragging.drag<Press>(
  on.lift: lift(value),
  on.follow: follow(),
  on.drop: finish(),
  on.cancel: let_go(),
)

fn moment_at(client_x: F64) -> F64 { min(time_at(client_x), F64(runs.scale.span)) }

fn begin(pointer: PointerEvent) {
  at = Point { x: pointer.client_x, y: pointer.client_y }
  pressed = Press { at, moment: moment_at(at.x), can_scroll: pointer.touch or pointer.pen }
  @drag.begin(pressed, pointer.handle, on_handle: true)
}

fn lift(start: Press) {
  @press = start
  follow()
}

fn follow() {
  start = @press else return
  down = (@drag.pointer.y - start.at.y).abs()
  if start.can_scroll and down > (@drag.pointer.x - start.at.x).abs() {
    // The page can't scroll until the drag has been stopped.
    if down > wobble { let_go() } else { @stroke = none }
    return
  }

  end = moment_at(@drag.pointer.x)
  pause = round_ms(min(start.moment, end))
  @stroke = Stroke { pause, delay: round_ms(max(start.moment, end) - F64(pause)) }
}

fn let_go() {
  @drag.stop()
  @press = none
  @stroke = none
}

fn finish() {
  @press = none
  drawn = replace(edit @stroke, none) else return
  if drawn.delay > 0 { parts.add_request(drawn.pause, drawn.delay) }
}

task cancel_at_escape {
  run while @press is not none

  await Window.wait_for_key("Escape")
  let_go()
}

pub view DrawingTrack() {
  <div class="track" id="drawing" on.pointerdown={begin(event)}>
    if @stroke is some(stroke) {
      <span
        class="stretch stroke"
        style.--from={stroke.pause}
        style.--until={stroke.pause + stroke.delay}
      >
        {words.ms(stroke.delay)}
      </span>
    } else {
      <span class="hint">"Drag along this line to draw a request"</span>
    }
  </div>
}
