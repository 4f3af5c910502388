fn at(seconds: Int) -> MonotonicTime { MonotonicTime.distant_past() + 1s * (1000 + seconds) }

fn told(remaining: Int) -> Tally {
  var tally = new()
  tally.heed(RequestCount { remaining, limit: 3, reset: 60s }, at(0))
  tally
}

test "nothing is held up until there's a count" {
  var tally = new()
  for _ in 0..3 {
    tally.use_one(at(0))
    tally.heed(RequestCount { reset: 60s }, at(0))
    expect tally.wait_left(at(0)) == 0s and not tally.has_too_few()
  }
}

test "each request since the latest count uses one" {
  var tally = told(2)
  tally.use_one(at(1))
  expect tally.wait_left(at(1)) == 0s
  tally.use_one(at(2))
  expect tally.wait_left(at(2)) == 58s and tally.wait_left(at(61)) == 0s
}

test "a count with no reset keeps the one before" {
  var tally = told(2)
  tally.heed(RequestCount { remaining: 0 }, at(20))
  expect tally.wait_left(at(20)) == 40s
}

test "a reset gives back one full burst, and no more" {
  var tally = told(each(0, 1))
  for _ in 0..3 {
    expect tally.wait_left(at(70)) == 0s
    tally.use_one(at(70))
  }

  expect tally.wait_left(at(70)) == 60s
}
