// The fields that the inspector is made of. Each reports an entry only once it's finished, so that
// half of a number never reaches the design.
import icons { Icon }
import ../rules/design { Ms }
import ../state/parts
import ../state/selection { Part }

pub view NameField(name: Text, on.rename: Text) {
  <input
    class="title"
    aria-label="Name"
    maxlength="40"
    value={name}
    on.change={if not value.is_blank() { on.rename(value.trim()) }}
  />
}

pub view RemoveButton(part: Part, name: Str) {
  <button
    class="ghost icon"
    aria-label="Remove {name}"
    data-tip="Remove"
    on.click={parts.remove(part)}
  >
    <Icon name={icons.trash}/>
  </button>
}

pub view TimeField(label: Str, time: Ms, on.enter: Ms) {
  <label>
    {label}
    <span class="input">
      <input inputmode="numeric" aria-label={label} value={time} on.change={on.enter(value)}/>
      <span class="muted">"ms"</span>
    </span>
  </label>
}

pub view Switch(label: Str, is_on: Bool, on.flip: Bool) {
  <label>
    <input type="checkbox" role="switch" checked={is_on} on.change={on.flip(checked)}/>{label}
  </label>
}

pub view SideBySide(children: view()) {
  <div class="side-by-side">children()</div>
}
