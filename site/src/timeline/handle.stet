// Something on a track that can be dragged, or moved with the arrow keys.
import ../rules/design { Ms, max_ms, round_ms }
import ../rules/knobs { Knob }
import ../state/document
import ../state/entry
import ../state/playback
import ../state/preview
import ../state/runs
import ../words
import ./track_drag { time_at, track_drag }

// A knob's value counts from `origin` on the timeline, and stops at `least` and `most`.
data Grip { knob: Knob, origin: Int, value: Ms, least: Ms, most: Ms, pressed_x: F64 }

// It's none until the dragged handle has taken hold.
var held: Grip? = none

live drag = track_drag<Knob>(on.follow: follow(), on.drop: drop(), on.end: release())

// It's none if the handle came from beyond the end of the timeline, and is at that end.
fn dragged_value(grip: Grip) -> Ms? {
  end = runs.scale.span - grip.origin
  moved = time_at(@drag.pointer.x) - time_at(grip.pressed_x)
  value = round_ms(min(F64(min(grip.value, end)) + moved, F64(end)))
  if grip.value > end and value == round_ms(F64(end)) { return none }
  value.clamp(grip.least, grip.most)
}

fn follow() {
  grip = @held else return
  if dragged_value(grip) is some(value) {
    preview.show(grip.knob, value)
    playback.seek(grip.origin + value)
  } else {
    preview.clear()
    playback.seek(runs.scale.span)
  }
}

fn drop() {
  grip = @held else return
  if dragged_value(grip) is some(value) { document.change_now(it => grip.knob.set(edit it, value)) }
  playback.restart()
}

fn release() {
  @held = none
  preview.clear()
}

pub view Handle(
  knob: Knob,
  label: Str,
  origin: Int,
  value: Ms,
  least: Ms = 0,
  most: Ms = max_ms,
  children: view(),
  ...div,
) {
  // The timeline doesn't grow to hold a distant timeout, or the end of a range. So a handle that's
  // beyond its end waits there, and is dragged from there.
  live at = min(origin + value, runs.scale.span)

  // A handle takes an unfinished entry as its drag begins, and not as it's dropped, since the entry
  // may move it. Only a task sees where it is after that.
  task take_hold {
    run while @drag.press?.subject == knob and @held is none

    await entry.finish()
    press = @drag.press else return
    @held = Grip { knob, origin, value, least, most, pressed_x: press.at.x }
    follow()
  }

  fn nudge(key: KeyEvent) {
    direction = match key.key {
      "ArrowRight" | "ArrowUp" => 1
      "ArrowLeft" | "ArrowDown" => -1
      else => return
    }

    key.prevent_default()
    moved = round_ms(F64(value + direction * if key.shift { 100 } else { 10 })).clamp(least, most)
    document.change_now(it => knob.set(edit it, moved), source: label)
    playback.seek(origin + moved)
  }

  <div
    role="slider"
    tabindex="0"
    aria-label={label}
    aria-valuemin={least}
    aria-valuemax={most}
    aria-valuenow={value}
    aria-valuetext={words.ms(value)}
    data-tip={if @held is none { "{label}: {words.ms(value)}" } else { none }}
    class.beyond={@at < origin + value}
    style.--at={@at}
    on.pointerdown={@drag.begin(knob, event)}
    on.keydown={nudge(event)}
    ...
  >
    children()
  </div>
}
