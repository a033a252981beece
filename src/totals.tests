import ./bucket { Limit }
import ./meter { Charge }

// Each submission is a tenant and a cost. They arrive together, and their lines count from 2.
fn ranked(submissions: [(Str, u8)]) -> List<Ranked> {
  var classes = Classes.new(Limit { rate: 1_000_000_000, burst: 9 }, 1)
  for at, (tenant, cost) in submissions {
    classes.offer([:text(tenant)], Charge { line: at + 2, arrival: 0, cost })
  }

  rank(classes)
}

test "the longest wait is first, and a class that admitted nothing is below one that didn't wait" {
  all = ranked([("a", 10), ("b", 1), ("c", 9), ("c", 1), ("d", 9), ("d", 2)])
  expect all.map(class => class.position) == [3, 2, 1, 0]
}

test "a tie goes to the class whose first submission is higher, even if that was refused" {
  all = ranked([("a", 10), ("b", 9), ("b", 1), ("a", 9), ("a", 1), ("c", 10), ("d", 10)])
  expect all.map(class => class.position) == [0, 1, 2, 3]
}

test "a total's worst wait has the lowest line on a tie, whichever class is ranked first" {
  whole = total(ranked([("a", 9), ("b", 9), ("b", 5), ("a", 5), ("c", 10)]))
  expect whole.admitted == 4 and whole.refused == 1
  expect whole.worst?.wait() == 5 and whole.worst?.charge.line == 4
}

test "the total of no classes has no worst wait" {
  expect total([]) == Totals { admitted: 0, refused: 0, worst: none }
}
