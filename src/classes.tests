const one_a_nanosecond = Limit { rate: 1_000_000_000, burst: 2 }

// Each submission is a key, an arrival and a cost, and its line is its position.
fn offered(submissions: [(Key, u8, u8)]) -> Classes {
  var classes = Classes.new(one_a_nanosecond, 1)
  for line, (key, arrival, cost) in submissions {
    classes.offer(key, Charge { line, arrival, cost })
  }

  classes
}

test "each key has its own bucket, which starts full, in the order of their first submissions" {
  web: Key = [:text("web")]
  db: Key = [:text("db")]
  classes = offered([(web, 0, 3), (db, 0, 2), (db, 0, 2), (web, 0, 2), ([:empty], 0, 1)])
  expect classes.meters.keys() == [web, db, [:empty]]
  expect classes.meters.map((_, meter) => meter.admitted.map(admission => admission.wait()))
    == [[0], [0, 2], [0]]
}

test "a class fares just as it would with no other class" (drawn: List<(Bool, Bool, u8, u8)>) {
  submissions: List<(Key, u8, u8)> = drawn.map(((a, b, arrival, cost)) => {
    key: Key = [:number(if a { 1 } else { 0 }), if b { :text("1") } else { :empty }]
    (key, arrival % 8, cost % 4)
  })

  for key, meter in offered(submissions).meters {
    var alone = Meter.new(one_a_nanosecond, 1)
    for line, (other, arrival, cost) in submissions {
      if other == key { alone.offer(Charge { line, arrival, cost }) }
    }

    expect meter == alone
  }
}
