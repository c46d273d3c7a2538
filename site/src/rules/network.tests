const booking = Request { id: 1, name: "Booking", delay: 0, fast: 0, slow: 0, timeout: 1000 }
const seats = Request { ..booking, id: 2, name: "Seats", after: 1, pause: 50, timeout: 2000 }
const booking_timeout = Timeout { at: 1000, request: 1 }

test "a request that follows another is sent after its response and a pause" {
  exchanges = exchange_all([booking, seats], [300, 700])
  expect exchanges[0] == Exchange { request: 1, sent: 0, outcome: :on_time(300) }
  expect exchanges[1] == Exchange { request: 2, sent: 350, outcome: :on_time(1050) }
}

test "a timeout counts from when its request is sent, and a tie is on time" {
  expect exchange_all([booking, seats], [300, 2000])[1].outcome == :on_time(2350)
  late = exchange_all([booking, seats], [300, 2001])[1]
  expect late.outcome == :failed(Timeout { at: 2350, request: 2 })
}

test "a request that follows a failed one is never sent, and fails with it" {
  follower = exchange_all([booking, seats], [1500, 10])[1]
  expect follower == Exchange { request: 2, sent: none, outcome: :failed(booking_timeout) }
}

test "a late response that's allowed lets the next request go" {
  follower = exchange_all([Request { ..booking, allows_late: true }, seats], [1500, 10])[1]
  expect follower == Exchange { request: 2, sent: 1550, outcome: :recovered(booking_timeout, 1560) }
}

test "waiting for several ends at the last response, or at the first timeout" {
  requests = [Request { ..seats, after: none }, booking]
  expect wait_for([1, 2], exchange_all(requests, [600, 400])) == :on_time(650)
  expect wait_for([1], exchange_all(requests, [9000, 400])) == :on_time(400)
  expect wait_for([1, 2], exchange_all(requests, [9000, 9000])) == :failed(booking_timeout)
  expect wait_for([], exchange_all(requests, [9000, 9000])) == :on_time(0)
}
