import ./rules/examples { check_in }

test "no two of a screen's problems read alike" {
  var problems = List<Problem>()
  for block in check_in.blocks {
    problems.push(:blink(block.id))
    for request in check_in.requests { problems.push(:error_flash(block.id, request.id)) }
    for pusher in check_in.blocks { problems.push(:shift(block.id, pusher.id)) }
  }

  expect Set.of(problems.map(problem => cause(check_in, problem))).size == problems.size
}
