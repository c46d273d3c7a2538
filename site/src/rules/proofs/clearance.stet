// Why a stranded block is counted: its content can't appear, so its error stays.
part of clearance

proof fn stranded_ends_in_error(screen: Design, delays: [Ms]) {
  require delays.size == screen.requests.size
  claim if strands_a_block(screen, delays) and replay.play(screen, delays) returns played {
    played.lasting_errors().size > 0
  }
}
