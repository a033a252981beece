fn offered(limit: Limit, charges: [(Nanoseconds, Tokens)]) -> Meter {
  var meter = Meter.new(limit, 1)
  for line, (arrival, cost) in charges { meter.offer(Charge { line, arrival, cost }) }
  meter
}

fn Meter.waits(self) -> List<Int> { @admitted.map(admission => admission.wait()) }

const one_a_nanosecond = Limit { rate: 1_000_000_000, burst: 10 }

test "a small submission doesn't overtake a large one" {
  expect offered(one_a_nanosecond, [(0, 9), (0, 10), (2, 1)]).waits() == [0, 9, 8]
}

test "a submission with an earlier timestamp still leaves in its turn" {
  expect offered(one_a_nanosecond, [(100, 1), (40, 1)]).waits() == [0, 60]
}

test "one that costs more than the burst is refused, and holds up nobody" {
  meter = offered(one_a_nanosecond, [(500, 11), (0, 10)])
  expect meter.refused == [Charge { line: 0, arrival: 500, cost: 11 }]
  expect meter.waits() == [0]
}

test "the worst wait is the first of the longest" {
  expect offered(one_a_nanosecond, []).worst() is none
  meter = offered(one_a_nanosecond, [(0, 10), (0, 5), (5, 5), (99, 1)])
  expect meter.waits() == [0, 5, 5, 0]
  expect meter.worst()?.charge.line == 1
}

type Small = Int where 1 <= it <= 12

test "no stretch of time gets more than the burst and the refill" (
  tenths_a_nanosecond: Small,
  burst: Small,
  tick: Small,
  charges: List<(u8, Small)>,
) {
  limit = Limit { rate: tenths_a_nanosecond * 100_000_000, burst }
  var meter = Meter.new(limit, each(1, tick))
  for line, (arrival, cost) in charges { meter.offer(Charge { line, arrival, cost }) }

  for first in meter.admitted {
    for last in meter.admitted.filter(other => other.time >= first.time) {
      inside = meter.admitted.filter(other => first.time <= other.time <= last.time)
      expect 10 * inside.sum(admission => admission.charge.cost)
        <= 10 * burst + tenths_a_nanosecond * (last.time - first.time)
    }
  }
}
