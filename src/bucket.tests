const second = 1_000_000_000

// Returns when each of these (cost, arrival) pairs is paid for.
fn debit_times(limit: Limit, debits: [(Tokens, Nanoseconds)], tick: Positive = 1) -> List<Int> {
  var bucket = Bucket.full(limit, tick), times = List<Int>()
  for (cost, arrival) in debits {
    if cost > bucket.limit.burst { panic("a test's cost is above its burst") }
    times.push(bucket.debit(cost, arrival))
  }

  times
}

test "a burst leaves at once, and the rest at the refill rate" {
  expect debit_times(Limit { rate: 10, burst: 2 }, [(1, 0), (1, 0), (1, 0), (1, 0)])
    == [0, 0, 100_000_000, 200_000_000]
}

test "a long pause saves up no more than the burst" {
  later = 1000 * second
  expect debit_times(Limit { rate: 1, burst: 2 }, [(2, 0), (2, later), (1, later)])
    == [0, later, later + second]
}

test "a wait is rounded up, and the spare part of a token is kept" {
  expect debit_times(Limit { rate: 3, burst: 2 }, [(2, 0), (1, 0), (1, 0), (1, 0)])
    == [0, 333_333_334, 666_666_667, second]
}

test "the rounding adds up if the burst has no room for the spare part" {
  expect debit_times(Limit { rate: 3, burst: 1 }, [(1, 0), (1, 0), (1, 0), (1, 0)])
    == [0, 333_333_334, 666_666_668, second + 2]
}

test "a debit never comes before the last one, even if it's free or arrived earlier" {
  expect debit_times(Limit { rate: 1, burst: 9 }, [(1, 50), (0, 10), (1, 20)]) == [50, 50, 50]
}

test "the largest rate, burst and time are exact" {
  most = Int.max_value()
  expect debit_times(Limit { rate: most, burst: most }, [(most, 0), (most, 0), (most, most)])
    == [0, second, most]
}

test "a wait past the end of the clock fails" {
  end = Int.max_value()
  limit = Limit { rate: 1, burst: 1 }
  expect debit_times(limit, [(1, end - second), (1, 0)]) == [end - second, end]
  expect debit_times(limit, [(1, end - second + 1), (1, 0)]) fails ClockOverflow {}
}

// ## On a tick

const one_each_ten = Limit { rate: second / 10, burst: 1 }

test "a wait ends on a tick that's counted from 0, and one that needn't wait ignores the ticks" {
  expect debit_times(one_each_ten, [(1, 5), (1, 5), (1, 91)], tick: 40) == [5, 40, 91]
}

test "tokens that are there exactly on a tick, or exactly on arrival, are taken then" {
  expect debit_times(one_each_ten, [(1, 30), (1, 30)], tick: 40) == [30, 40]
  expect debit_times(one_each_ten, [(1, 31), (1, 31)], tick: 40) == [31, 80]
  expect debit_times(one_each_ten, [(1, 5), (1, 15)], tick: 40) == [5, 15]
  expect debit_times(one_each_ten, [(1, 5), (1, 14)], tick: 40) == [5, 40]
}

test "a tick lets out what was refilled, but no more than the burst" {
  queue: List<(Tokens, Nanoseconds)> = List.filled(6, (1, 0))
  expect debit_times(Limit { ..one_each_ten, burst: 2 }, queue, tick: 40) == [0, 0, 40, 40, 80, 80]
  expect debit_times(Limit { ..one_each_ten, burst: 2 }, queue, tick: 15) == [0, 0, 15, 30, 30, 45]
}

test "the refill starts again from the tick at which the tokens were taken" {
  expect debit_times(one_each_ten, [(1, 0), (1, 0), (1, 41)], tick: 40) == [0, 40, 80]
}

test "one that only waits its turn leaves on a tick too" {
  expect debit_times(one_each_ten, [(1, 0), (1, 0), (0, 25)], tick: 40) == [0, 40, 40]
  expect debit_times(Limit { rate: 1, burst: 9 }, [(1, 50), (0, 10), (1, 60)], tick: 40)
    == [50, 80, 80]
}

test "a tick past the end of the clock fails, but only for one that has to wait" {
  end = Int.max_value()
  expect debit_times(one_each_ten, [(1, 0), (1, 0)], tick: end) == [0, end]
  expect debit_times(one_each_ten, [(1, 0), (1, 0), (1, 0)], tick: end) fails ClockOverflow {}
  expect debit_times(one_each_ten, [(1, end - 10), (1, end)], tick: 2) == [end - 10, end]
  expect debit_times(one_each_ten, [(1, end - 10), (1, 0)], tick: 2) fails ClockOverflow {}
}
