// Edits one request: when it's sent, how long it may take and what a timeout does.
import ../marks { RequestDot }
import ../rules/design { Request }
import ../state/document
import ./controls { NameField, RemoveButton, SideBySide, Switch, TimeField }

pub view RequestForm(request: Request) {
  // A request can follow only one that's above it, so no two can wait for each other.
  live position = document.design.requests.find_where(it => it.id == request.id) else 0

  fn save(changed: Request) {
    document.change_now(it => it.change_request(changed.id, old_one => old_one = changed))
  }

  <header class="row">
    <RequestDot request={request.id}/>
    <NameField name={request.name} on.rename={save(Request { ..request, name: value })}/>
    <RemoveButton part={:request(request.id)} name={request.name}/>
  </header>
  <SideBySide>
    <label>
      "Sent after"
      <select value={request.after} on.change={save(Request { ..request, after: value })}>
        <option value="">"Screen opens"</option>
        for earlier in document.design.requests[..@position] {
          <option value={earlier.id}>{earlier.name}</option>
        }
      </select>
    </label>
    <TimeField
      label="And a pause of"
      time={request.pause}
      on.enter={save(Request { ..request, pause: value })}
    />
  </SideBySide>
  <SideBySide>
    <TimeField
      label="Fastest"
      time={request.fast}
      on.enter={save(Request { ..request, fast: value, slow: max(value, request.slow) })}
    />
    <TimeField
      label="In your run"
      time={request.delay}
      on.enter={save(Request { ..request, delay: value })}
    />
    <TimeField
      label="Slowest"
      time={request.slow}
      on.enter={save(Request { ..request, slow: value, fast: min(value, request.fast) })}
    />
  </SideBySide>
  <TimeField
    label="Times out after"
    time={request.timeout}
    on.enter={save(Request { ..request, timeout: value })}
  />
  <Switch
    label="Let a late response replace the error"
    is_on={request.allows_late}
    on.flip={save(Request { ..request, allows_late: value })}
  />
}
