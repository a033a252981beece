// Lemmas for the claims in meter.stet.
part of meter

proof fn first_admissions_agree(a: Meter, b: Meter, count: Int) {
  require a.bucket.limit == b.bucket.limit and a.bucket.tick == b.bucket.tick
  require 0 <= count <= a.admitted.size
  require a.admitted.map(each => each.charge) == b.admitted.map(each => each.charge)

  claim a.admitted[..count] == b.admitted[..count]

  if count > 0 {
    first_admissions_agree(a, b, count - 1)
    next_is_no_later(a, b, count - 1)
    next_is_no_later(b, a, count - 1)
  }
}

// With the same past, the time at which `b` let its next one leave was possible for `a` too.
proof fn next_is_no_later(a: Meter, b: Meter, next: Int) {
  require a.bucket.limit == b.bucket.limit and a.bucket.tick == b.bucket.tick
  require 0 <= next < min(a.admitted.size, b.admitted.size)
  require a.admitted[..next] == b.admitted[..next]
  require a.admitted[next].charge == b.admitted[next].charge

  claim a.admitted[next].time <= b.admitted[next].time

  prove is_earliest(a.bucket.limit, a.bucket.tick, a.admitted[..next + 1])
  prove every first in 0..next {
    spent(a.admitted[..next + 1][first..]) == spent(b.admitted[first..next + 1])
  }

  prove every first in 0..next {
    spent(a.admitted[..next + 1][first..])
      <= allowance(a.bucket.limit, b.admitted[next].time - a.admitted[first].time)
  }
}
