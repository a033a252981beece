// One class's bucket, and what became of each submission that was charged to it.
part proofs/meter

import ./bucket { Bucket, Limit, Nanoseconds, Positive, Tokens, parts_per_token }

// A submission, as its class sees it. `line` is its line in the trace.
pub data Charge { line: Size, arrival: Nanoseconds, cost: Tokens }

pub data Admission { charge: Charge, time: Nanoseconds }

pub fn Admission.wait(self) -> Int { @time - @charge.arrival }

// Both lists are in the order in which the submissions were offered.
pub type Meter {
  pub readonly bucket: Bucket,
  pub readonly admitted: List<Admission> = [],
  pub readonly refused: List<Charge> = [],
}
  // A submission is never admitted before its arrival time.
  claim every admission in @admitted {
    admission.charge.arrival <= admission.time <= @bucket.last_debit
  }
  // Every admission is at the submission's arrival or on a tick.
  claim every admission in @admitted {
    admission.time == admission.charge.arrival or admission.time % @bucket.tick == 0
  }
  // Submissions leave in the order in which they were offered.
  claim every i in 1..@admitted.size { @admitted[i - 1].time <= @admitted[i].time }
  // In no stretch of time does the class get more than its burst plus what its rate refills.
  claim every last in 0..@admitted.size, first in 0..=last {
    spent(@admitted[first..last + 1])
      <= allowance(@bucket.limit, @admitted[last].time - @admitted[first].time)
  }
  // That stays true because what's still in the bucket also fits within the allowance.
  claim every i in 0..@admitted.size {
    spent(@admitted[i..]) + @bucket.level
      <= allowance(@bucket.limit, @bucket.last_debit - @admitted[i].time)
  }
  // No submission could have left any sooner without breaking one of those rules.
  claim every last in 0..@admitted.size {
    is_earliest(@bucket.limit, @bucket.tick, @admitted[..last + 1])
  }
  // That stays true because the bucket starts full, and then holds all that some stretch allows.
  claim if @admitted.last() is some(latest) {
    @bucket.last_debit == latest.time and any i in 0..@admitted.size {
      spent(@admitted[i..]) + @bucket.level
        == allowance(@bucket.limit, @bucket.last_debit - @admitted[i].time)
    }
  } else {
    @bucket.level == allowance(@bucket.limit, 0) and @bucket.last_debit == 0
  }

// Whether the last of these missed no chance to leave, as it arrived or on a tick.
spec fn is_earliest(limit: Limit, tick: Positive, admissions: [Admission]) -> Bool {
  latest = admissions.last() else return true
  every time in latest.charge.arrival..latest.time {
    if time == latest.charge.arrival or time % tick == 0 { is_too_soon(limit, admissions, time) }
  }
}

// Whether the last of these, by leaving at `time`, would overtake the one ahead of it, or take more
// than the stretch since some earlier admission allows.
spec fn is_too_soon(limit: Limit, admissions: [Admission], time: Int) -> Bool {
  ahead = admissions.size - 1
  (ahead > 0 and time < admissions[ahead - 1].time) or any first in 0..ahead {
    spent(admissions[first..]) > allowance(limit, time - admissions[first].time)
  }
}

// These two are in billionths of a token, because a rate is for a second and a time is in
// nanoseconds. They don't use the bucket's own constant, so that a wrong one can't be proved.
spec fn spent(admissions: [Admission]) -> Int {
  admissions.sum(admission => admission.charge.cost) * 1_000_000_000
}

spec fn allowance(limit: Limit, nanoseconds: Int) -> Int {
  limit.burst * 1_000_000_000 + limit.rate * nanoseconds
}

pub fn Meter.new(limit: Limit, tick: Positive) -> Meter {
  claim result.bucket == Bucket.full(limit, tick)
  claim result.admitted.is_empty() and result.refused.is_empty()

  Meter { bucket: Bucket.full(limit, tick) }
}

// Admits the submission as early as it can, or refuses it if even a full bucket couldn't pay.
pub fn Meter.offer(edit self, charge: Charge) {
  claim @bucket.limit == old @bucket.limit and @bucket.tick == old @bucket.tick
  claim if succeeds { is_offered(old self, charge, self) }
  claim if fails { self == old self and charge.cost <= @bucket.limit.burst }
  claim if fails { (old @bucket).can_never_pay(charge.cost, charge.arrival) }

  if charge.cost > @bucket.limit.burst {
    @refused.push(charge)
    return
  }

  time = @bucket.debit(charge.cost, charge.arrival)
  @admitted.push(Admission { charge, time })
}

// Whether `after` is `before` with just this one submission refused, or admitted and paid for at
// the first time that's possible.
pub spec fn is_offered(before: Meter, charge: Charge, after: Meter) -> Bool {
  if charge.cost > before.bucket.limit.burst {
    return after.refused == before.refused + [charge]
      and after.admitted == before.admitted
      and after.bucket == before.bucket
  }

  time = after.bucket.last_debit
  after.admitted == before.admitted + [Admission { charge, time }]
    and after.refused == before.refused
    and after.bucket.level == before.bucket.level_at(time) - charge.cost * parts_per_token
    and before.bucket.can_pay(charge.cost, charge.arrival, time)
    and every earlier in 0..time {
      not before.bucket.can_pay(charge.cost, charge.arrival, earlier)
    }
}

// Whether it has admitted those of the charges that its burst can pay for, and refused the others.
pub spec fn Meter.was_offered(self, charges: [Charge]) -> Bool {
  @admitted.map(admission => admission.charge)
      == charges.filter(charge => charge.cost <= @bucket.limit.burst)
    and @refused == charges.filter(charge => charge.cost > @bucket.limit.burst)
}

// The tick, a class's limit and its own charges decide when each leaves, so nothing else can affect
// a wait.
pub proof fn charges_decide_waits(a: Meter, b: Meter, charges: [Charge]) {
  require a.bucket.limit == b.bucket.limit and a.bucket.tick == b.bucket.tick
  require a.was_offered(charges) and b.was_offered(charges)

  claim a.admitted == b.admitted and a.refused == b.refused

  first_admissions_agree(a, b, a.admitted.size)
}

pub fn Meter.is_unused(self) -> Bool { @admitted.is_empty() and @refused.is_empty() }

// The first admitted submission that arrived before the one ahead of it, if there is one.
pub fn Meter.first_out_of_order(self) -> Charge? {
  spec arrivals = @admitted.map(admission => admission.charge.arrival)
  claim (result is none) == arrivals.is_sorted()
  claim if result is some(charge) {
    any i in 1..@admitted.size {
      charge == @admitted[i].charge and arrivals[..i].is_sorted() and arrivals[i] < arrivals[i - 1]
    }
  }

  for i in 1..@admitted.size {
    if @admitted[i].charge.arrival < @admitted[i - 1].charge.arrival { return @admitted[i].charge }
  }

  none
}

// The first of the admissions that waited longest.
pub fn Meter.worst(self) -> Admission? {
  claim (result is none) == @admitted.is_empty()
  claim if result is some(worst) {
    @admitted.has(worst) and every other in @admitted {
      other.time - other.charge.arrival <= worst.time - worst.charge.arrival
    }
  }

  claim if result is some(worst) {
    longest = worst.time - worst.charge.arrival
    @admitted.first_where(other => other.time - other.charge.arrival == longest) == worst
  }

  @admitted.max_by(admission => admission.wait())
}
