// Edits one block: its size, what it waits for and what it shows meanwhile.
import text_search
import widgets/combobox
import ../marks { KindIcon }
import ../rules/design { Block, Height, Id, Placeholder, Style, max_height, min_height }
import ../rules/groups
import ../rules/tap_edits
import ../state/document
import ./controls { NameField, RemoveButton, SideBySide, Switch, TimeField }

const usual_placeholder = Placeholder { style: :spinner, delay: 200, minimum: 0 }

fn change(id: Id, make_change: fn(edit Block)) {
  document.change_now(it => it.change_block(id, make_change))
}

action set_height(id: Id, height: Height) {
  queue if running

  await document.change_after_entry(
    it => it.change_block(id, block => block.height = height),
    source: "height {id}",
  )
}

pub view BlockForm(block: Block) {
  <header class="row">
    <KindIcon kind={block.kind}/>
    <NameField name={block.name} on.rename={change(block.id, it => it.name = value)}/>
    <RemoveButton part={:block(block.id)} name={block.name}/>
  </header>
  <Needs block={block}/>
  <Switch
    label="Appears with the block above"
    is_on={block.joins_above}
    on.flip={change(block.id, it => it.joins_above = value)}
  />
  if block.joins_above and document.design.blocks.first()?.id == block.id {
    <small class="muted">"This does nothing while it's the top block."</small>
  }
  <PlaceholderFields block={block}/>
  <Switch
    label="Keep its space while it waits"
    is_on={block.keeps_space}
    on.flip={change(block.id, it => it.keeps_space = value)}
  />
  <label>
    "Height: {block.height} px"
    <input
      type="range"
      aria-label="Height"
      min={min_height}
      max={max_height}
      step="2"
      value={block.height}
      on.input={set_height(block.id, value)}
    />
  </label>
  if block.kind == :button { <TapFields block={block}/> }
}

fn option_for(request: Id) -> combobox.Option {
  combobox.Option { value: "{request}", label: document.design.request_name(request) }
}

view Needs(block: Block) {
  var typed = ""
  live matches = document.design.requests.filter(it => text_search.contains(it.name, @typed))
  live hint = if not block.needs.is_empty() {
    "Add a request"
  } else if groups.members(document.design.blocks, block.id).is_empty() {
    "Nothing, so it shows at once"
  } else {
    "Nothing but its group"
  }

  <div class="stack" style.--gap="5px">
    <label for="needs">"Waits for"</label>
    <combobox.MultiSelect
      id="needs"
      placeholder={@hint}
      no_options="No other requests"
      chosen={block.needs.map(id => option_for(id))}
      options={@matches.map(it => option_for(it.id))}
      on.search={@typed = value}
      on.change={change(
        block.id,
        it => it.needs = value.filter_map(option => Id.of(try option.value.to_int())),
      )}
    />
  </div>
}

view PlaceholderFields(block: Block) {
  fn attach(placeholder: Placeholder?) { change(block.id, it => it.placeholder = placeholder) }

  <div class="stack" style.--gap="5px">
    <span class="caption">"Placeholder"</span>
    <div class="segmented" role="group" aria-label="Placeholder">
      <button aria-pressed={block.placeholder is none} on.click={attach(none)}>"None"</button>
      for style in Style.all {
        <button
          aria-pressed={block.placeholder?.style == style}
          on.click={attach(Placeholder { ..(block.placeholder else usual_placeholder), style })}
        >
          {style.label}
        </button>
      }
    </div>
  </div>
  if block.placeholder is some(current) {
    <SideBySide>
      <TimeField
        label="Appears after"
        time={current.delay}
        on.enter={attach(Placeholder { ..current, delay: value })}
      />
      <TimeField
        label="Stays at least"
        time={current.minimum}
        on.enter={attach(Placeholder { ..current, minimum: value })}
      />
    </SideBySide>
  }
}

view TapFields(block: Block) {
  <Switch
    label="The passenger taps it"
    is_on={block.tap_after is not none}
    on.flip={change(block.id, it => tap_edits.set_tapped(edit it, value))}
  />
  if block.tap_after is some(after) {
    <Switch
      label="Passengers vary"
      is_on={block.tap_range is not none}
      on.flip={change(block.id, it => tap_edits.set_varied(edit it, value))}
    />
    <SideBySide>
      if block.tap_range is some(range) {
        <TimeField
          label="Earliest tap"
          time={range.earliest}
          on.enter={change(block.id, it => tap_edits.set_earliest(edit it, value))}
        />
      }
      <TimeField
        label="Your tap"
        time={after}
        on.enter={change(block.id, it => tap_edits.set_tap(edit it, value))}
      />
      if block.tap_range is some(range) {
        <TimeField
          label="Latest tap"
          time={range.latest}
          on.enter={change(block.id, it => tap_edits.set_latest(edit it, value))}
        />
      }
    </SideBySide>
    <small class="muted">"Taps count from when the button appears."</small>
  }
}
