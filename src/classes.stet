// The classes that one rule stands for, each with a meter of its own.
part proofs/classes

import ./bucket { Limit, Positive }
import ./meter { Charge, Meter, is_offered }
import ./submissions { Cell }

// What tells a class from the others of its rule: its cell in each `per=` column. With no `per=`,
// every submission has the same key, which is empty.
pub type Key = List<Cell>

pub spec data KeyedCharge { key: List<Cell>, charge: Charge }

// A class begins with its first submission.
pub type Classes {
  pub readonly limit: Limit,
  pub readonly tick: Positive,
  pub readonly meters: Map<Key, Meter> = Map(),
  pub readonly offered: ProofOnly<List<KeyedCharge>> = proof_only([]),
}
  // Each class has the rule's limit, and was charged for just the submissions with its key.
  claim every key, meter in @meters {
    meter.bucket.limit == @limit and meter.was_offered(charges_with(key, @offered))
  }
  // They all have the same ticks.
  claim every _, meter in @meters { meter.bucket.tick == @tick }
  // Every submission has a class, and every class has a submission.
  claim every each in @offered { @meters.has(each.key) }
  claim every _, meter in @meters { not meter.is_unused() }
  // The classes are in the order of their first submissions.
  claim every later in 0..@meters.size, earlier in 0..later {
    first_with(@meters.key_at(earlier), @offered) < first_with(@meters.key_at(later), @offered)
  }
  // No submission is lost or listed twice.
  claim every line: Size {
    @times_listed(line) == @offered.count(each => each.charge.line == line)
  }

pub spec fn charges_with(key: [Cell], offered: [KeyedCharge]) -> [Charge] {
  opaque
  offered.filter(each => each.key == key).map(each => each.charge)
}

spec fn first_with(key: [Cell], offered: [KeyedCharge]) -> Int {
  offered.find_where(each => each.key == key) else offered.size
}

pub spec fn Classes.times_listed(self, line: Int) -> Int {
  @meters.values().sum(meter => times_in(meter, line))
}

spec fn times_in(meter: Meter, line: Int) -> Int {
  opaque
  meter.admitted.count(admission => admission.charge.line == line)
    + meter.refused.count(charge => charge.line == line)
}

pub fn Classes.new(limit: Limit, tick: Positive) -> Classes {
  claim result.limit == limit and result.tick == tick
  claim result.meters.is_empty() and result.offered.is_empty()

  Classes { limit, tick }
}

// Offers the charge to the class with this key, which starts with a full bucket if it's new.
pub fn Classes.offer(edit self, key: Key, charge: Charge) {
  claim @limit == old @limit and @tick == old @tick
  claim @offered
    == if succeeds { old @offered + [KeyedCharge { key, charge }] } else { old @offered }
  claim is_offered_to(old self, key, charge, self, succeeds)

  // Hashing its empty key each time would slow down a rule that has no `per=`.
  is_only_class = @meters.size == 1 and @meters.key_at(0) == key
  position = if is_only_class {
    0
  } else {
    @meters.position_or_insert(key, Meter.new(@limit, @tick))
  }

  spec before = @meters
  @meters.value_at(position).offer(charge)

  // For the claim that each class has just its own charges: no other key's have changed, and a new
  // key had none.
  proof charges_with_grow(@offered, KeyedCharge { key, charge })
  proof no_key_no_charges(@offered, key)

  // For the claim that no submission is lost or listed twice: this class has listed one more.
  proof one_more_is_listed(before.value_at(position), charge, @meters.value_at(position))
  @offered = proof_only(@offered + [KeyedCharge { key, charge }])
}

// Whether the class with this key was charged just as if it were the only one, and no other class
// has changed. If it wasn't paid, whether that's because the clock would run out first.
pub spec fn is_offered_to(
  before: Classes,
  key: Key,
  charge: Charge,
  after: Classes,
  is_paid: Bool,
) -> Bool {
  was = before.meters.get(key) else Meter.new(before.limit, before.tick)
  are_others_alone = every other: Key {
    other == key or after.meters.get(other) == before.meters.get(other)
  }

  are_others_alone
    and if is_paid {
      after.meters.get(key) is some(now) and is_offered(was, charge, now)
    } else {
      charge.cost <= before.limit.burst and was.bucket.can_never_pay(charge.cost, charge.arrival)
    }
}

pub fn Classes.is_unused(self) -> Bool {
  claim result == @offered.is_empty()

  @meters.is_empty()
}
