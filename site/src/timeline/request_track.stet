// One request's track: when it's sent, when its response comes, and when it times out.
import ../marks
import ../rules/design { Request }
import ../state/document
import ../state/runs
import ../words

pub view RequestTrack(request: Request, sent: Int?) {
  <div class="track" data-request={request.id} data-hue={marks.hue(request.id)}>
    if sent is some(at) {
      <Trip request={request} sent={at}/>
    } else if request.after is some(earlier) {
      <span class="unsent">
        "Never sent, because {document.design.request_name(earlier)} failed"
      </span>
    }
  </div>
}

view Trip(request: Request, sent: Int) {
  live arrives = sent + request.delay
  live deadline = sent + request.timeout
  live fate = if @arrives <= @deadline {
    ""
  } else if request.allows_late {
    ", late but allowed"
  } else {
    ", late and ignored"
  }

  <i
    class="stretch range"
    style.--from={sent + request.fast}
    style.--until={sent + request.slow}
  ></i>
  <i class="stretch bar" style.--from={sent} style.--until={min(@arrives, @deadline)}></i>
  if @arrives > @deadline {
    <i class="stretch overdue" style.--from={@deadline} style.--until={@arrives}></i>
  }
  if @deadline <= runs.scale.span { <i class="moment deadline" style.--at={@deadline}></i> }
  <i class="moment response" style.--at={@arrives}></i>
  <span
    class="moment reading"
    class.flipped={@arrives > runs.scale.span * 3 / 4}
    style.--at={@arrives}
  >
    "{words.ms(request.delay)}{@fate}"
  </span>
}
