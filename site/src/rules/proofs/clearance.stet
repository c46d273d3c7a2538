// Why a stranded block is counted: its content can't appear, so its error stays.
part of clearance

proof fn stranded_ends_in_error(screen: Design, delays: [Ms]) {
  require delays.size == screen.requests.size
  claim if strands_a_block(screen, delays) and replay.play(screen, delays) returns played {
    played.lasting_errors().size > 0
  }

  if replay.play(screen, delays) returns played {
    prove every lane in played.lanes {
      every r, request in screen.requests {
        if lane.block.needs.has(request.id) and due.ready_at(screen.requests, delays, r) is none {
          lane.wait is :failed(_)
        }
      }
    } by {
      if lane.schedule.content_at is some(at) { prove lane.phase_at(at) == :content }
    }
  }
}
