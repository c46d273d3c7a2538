// One request's track: when it's sent, when its response comes, and when it times out.
import ../marks
import ../rules/design { Request }
import ../state/document
import ../state/runs
import ../words
import ./handle { Handle }

pub view RequestTrack(request: Request, sent: Int?) {
  <div class="track" data-request={request.id} data-hue={marks.hue(request.id)}>
    if sent is some(at) {
      <Trip request={request} sent={at}/>
    } else if request.after is some(earlier) {
      <span class="unsent">
        "Never sent, because {document.design.request_name(earlier)} failed"
      </span>
    }
  </div>
}

view Trip(request: Request, sent: Int) {
  live arrives = sent + request.delay
  live deadline = sent + request.timeout
  live fate = if @arrives <= @deadline {
    ""
  } else if request.allows_late {
    ", late but allowed"
  } else {
    ", late and ignored"
  }

  <i
    class="stretch range"
    style.--from={sent + request.fast}
    style.--until={sent + request.slow}
  ></i>
  <Handle
    class="stretch bar"
    knob={:pause(request.id)}
    label="Pause before {request.name}"
    origin={sent - request.pause}
    value={request.pause}
    style.--from={sent}
    style.--until={min(@arrives, @deadline)}
  />
  if @arrives > @deadline {
    <i class="stretch overdue" style.--from={@deadline} style.--until={@arrives}></i>
  }
  <Handle
    class="moment deadline"
    knob={:timeout(request.id)}
    label="{request.name} timeout"
    origin={sent}
    value={request.timeout}
  />
  <Handle
    class="moment response"
    knob={:response(request.id)}
    label="{request.name} response"
    origin={sent}
    value={request.delay}
  />
  <span
    class="moment reading"
    class.flipped={@arrives > runs.scale.span * 3 / 4}
    style.--at={@arrives}
  >
    "{words.ms(request.delay)}{@fate}"
  </span>
}
