import ./rules/examples { check_in }

test "no two of a screen's problems read alike" {
  var problems = List<Problem>()
  for block in check_in.blocks {
    problems.push(:blink(block.id))
    for request in check_in.requests { problems.push(:error_flash(block.id, request.id)) }
    for pusher in check_in.blocks { problems.push(:shift(block.id, pusher.id)) }
  }

  expect Set.of(problems.map(problem => cause(check_in, problem))).size == problems.size
}

test "a share is rounded to one decimal place, halves up, and a miss is never written as none" {
  (part, whole, text) = each(
    (0, 200, "0.0%"),
    (1, 2001, "under 0.1%"),
    (1, 2000, "0.1%"),
    (29, 2000, "1.5%"),
    (1, 16, "6.3%"),
    (1, 3, "33.3%"),
    (2, 3, "66.7%"),
    (12_000_200, 12_000_200, "100.0%"),
  )

  expect share(Share { part, whole }) == text
}
