// Lemmas for the claims in classes.stet.
part of classes

// One more charge is one more for its key, and none for any other.
proof fn charges_with_grow(done: [KeyedCharge], next: KeyedCharge) {
  claim every key: Key {
    if next.key == key {
      charges_with(key, done + [next]) == charges_with(key, done) + [next.charge]
    } else {
      charges_with(key, done + [next]) == charges_with(key, done)
    }
  }
}

proof fn no_key_no_charges(offered: [KeyedCharge], key: Key) {
  claim charges_with(key, offered).is_empty() == every each in offered { each.key != key }
}

proof fn one_more_is_listed(before: Meter, charge: Charge, after: Meter) {
  require is_offered(before, charge, after)

  claim every line: Size {
    times_in(after, line) == times_in(before, line) + if charge.line == line { 1 } else { 0 }
  }
}
