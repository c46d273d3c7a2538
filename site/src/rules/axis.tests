import ./design { Ms, Request }

test "a timeline of any length has up to twelve steps of 1, 2 or 5 times a power of ten" (
  wait: Ms,
) {
  for count in 0..=design.max_requests {
    chain = List.filled_by(count, id => Request {
      id,
      name: "Request",
      after: if id > 0 { id - 1 } else { none },
      pause: wait,
      delay: wait,
      fast: wait,
      slow: wait,
      timeout: wait,
    })

    axis = Axis(Design(requests: chain))
    expect "{axis.step}".replace("0", "") is "1" | "2" | "5"
    expect axis.span % axis.step == 0 and 5 <= axis.span / axis.step <= 12
    expect axis.span > count * 2 * wait
  }
}
