const second = 1_000_000_000

// Returns when each of these (cost, arrival) pairs is paid for.
fn debit_times(limit: Limit, debits: [(Tokens, Nanoseconds)]) -> List<Int> {
  var bucket = Bucket.full(limit), times = List<Int>()
  for (cost, arrival) in debits {
    if cost > bucket.limit.burst { panic("a test's cost is above its burst") }
    times.push(bucket.debit(cost, arrival))
  }

  times
}

test "a burst leaves at once, and the rest at the refill rate" {
  expect debit_times(Limit { rate: 10, burst: 2 }, [(1, 0), (1, 0), (1, 0), (1, 0)])
    == [0, 0, 100_000_000, 200_000_000]
}

test "a long pause saves up no more than the burst" {
  later = 1000 * second
  expect debit_times(Limit { rate: 1, burst: 2 }, [(2, 0), (2, later), (1, later)])
    == [0, later, later + second]
}

test "a wait is rounded up, and the spare part of a token is kept" {
  expect debit_times(Limit { rate: 3, burst: 2 }, [(2, 0), (1, 0), (1, 0), (1, 0)])
    == [0, 333_333_334, 666_666_667, second]
}

// NOTES.md asks the owner about this.
test "the rounding adds up if the burst has no room for the spare part" {
  expect debit_times(Limit { rate: 3, burst: 1 }, [(1, 0), (1, 0), (1, 0), (1, 0)])
    == [0, 333_333_334, 666_666_668, second + 2]
}

test "a debit never comes before the last one, even if it's free or arrived earlier" {
  expect debit_times(Limit { rate: 1, burst: 9 }, [(1, 50), (0, 10), (1, 20)]) == [50, 50, 50]
}

test "the largest rate, burst and time are exact" {
  most = Int.max_value()
  expect debit_times(Limit { rate: most, burst: most }, [(most, 0), (most, 0), (most, most)])
    == [0, second, most]
}

test "a wait past the end of the clock fails" {
  end = Int.max_value()
  limit = Limit { rate: 1, burst: 1 }
  expect debit_times(limit, [(1, end - second), (1, 0)]) == [end - second, end]
  expect debit_times(limit, [(1, end - second + 1), (1, 0)]) fails ClockOverflow {}
}
