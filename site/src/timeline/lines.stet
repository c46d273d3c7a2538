// The timeline's lines, each of which has a name and a track.
import icons { Icon }
import widgets/menus

import extra/sortable { Sortable }
import ../marks { KindIcon, RequestDot }
import ../rules/design { Kind }
import ../state/document
import ../state/parts
import ../state/runs
import ../state/selection { Part }
import ./block_track { BlockTrack }
import ./drawing { DrawingTrack }
import ./request_track { RequestTrack }

const usual_delay = 800

pub view Requests() {
  for i, request in document.design.requests {
    <Line part={:request(request.id)} name={request.name}>
      view mark() { <RequestDot request={request.id}/> }
      <RequestTrack request={request} sent={runs.own.played.exchanges[i].sent}/>
    </Line>
  }
  <div class="line last-request">
    <button
      class="plain name add"
      disabled={not parts.has_room_for_request}
      on.click={parts.add_request(0, usual_delay)}
    >
      <Icon name={icons.plus}/>"Add request"
    </button>
    if parts.has_room_for_request { <DrawingTrack/> }
  </div>
}

pub view Blocks() {
  <Sortable
    class="blocks"
    label="Blocks"
    items={runs.own.played.lanes}
    id={lane => lane.block.id}
    name={lane => lane.block.name}
    by_handle_only={true}
    on.move={await document.change_after_entry(it => it.move_block(value))}
  >
    view row(lane) {
      <Line part={:block(lane.block.id)} name={lane.block.name}>
        view mark() { <KindIcon kind={lane.block.kind}/> }
        <BlockTrack lane={lane}/>
      </Line>
    }
  </Sortable>
  <div class="line"><AddBlock/></div>
}

view AddBlock() {
  <menus.Menu class="plain name add" disabled={not parts.has_room_for_block}>
    view label() { <Icon name={icons.plus}/>"Add block" }
    for kind in Kind.all {
      <menus.MenuItem on.click={parts.add_block(kind)}>
        <KindIcon kind={kind}/>{kind.label}
      </menus.MenuItem>
    }
  </menus.Menu>
}

// A track, after the name that selects it.
view Line(part: Part, name: Str, mark: view(), children: view()) {
  <div class="line" class.selected={selection.part == part}>
    <button
      class="plain name"
      aria-label="Edit {name}"
      aria-pressed={selection.part == part}
      on.click={selection.select(part)}
    >
      mark()
      <span>{name}</span>
    </button>
    children()
  </div>
}
