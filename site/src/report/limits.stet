// Lets the designer say what counts as a problem.
import icons { Icon }
import widgets/menus
import ../rules/design { Ms }
import ../state/document
import ../words

pub view Limits() {
  <menus.Popover
    class="ghost icon"
    aria-label="What counts"
    data-tip="What counts as a problem"
    popup_label="What counts as a problem"
  >
    view label() { <Icon name={icons.sliders_horizontal}/> }
    <div class="stack">
      <Limit
        label="A blink is shorter than"
        time={document.committed.checks.blink}
        on.slide={document.change_now(it => it.checks.blink = value, source: "blink")}
      />
      <Limit
        label="Time from aim to tap"
        time={document.committed.checks.aim}
        on.slide={document.change_now(it => it.checks.aim = value, source: "aim")}
      />
      <small class="muted">
        "A passenger picks a spot before touching it, and the button has to hold still in between."
      </small>
      <ErrorLimit/>
    </div>
  </menus.Popover>
}

// This is a slider because a half-typed number would be lost when the panel closes.
view Limit(label: Str, time: Ms, on.slide: Ms) {
  <label>
    "{label}: {words.ms(time)}"
    <input
      type="range"
      aria-label={label}
      min="0"
      max="1500"
      step="10"
      value={time}
      on.input={on.slide(value)}
    />
  </label>
}

view ErrorLimit() {
  live percent = document.committed.checks.error_percent

  <label>
    "Runs that may end in an error: {@percent}%"
    <input
      type="range"
      aria-label="Runs that may end in an error"
      min="0"
      max="100"
      value={@percent}
      on.input={document.change_now(it => it.checks.error_percent = value, source: "errors")}
    />
  </label>
}
