// Lemmas for the claims in replay.stet.
part of replay

// One more submission is one more charge to its rule, and none to any other.
proof fn charges_grow(rules: [Rule], done: [Submission], next: Submission) {
  claim every i in 0..rules.size {
    if rule_of(rules, next) == i {
      charges(rules, i, done + [next]) == charges(rules, i, done) + [charge_for(rules, i, next)]
    } else {
      charges(rules, i, done + [next]) == charges(rules, i, done)
    }
  }
}

proof fn charges_split(rules: [Rule], rule: Int, key: Key, all: [Submission]) {
  claim charges_with(key, charges(rules, rule, all)) == own_charges(rules, rule, key, all)

  if all.size > 0 { charges_split(rules, rule, key, all[..all.size - 1]) }
}

// A submission that doesn't pass a rule's filter is no loss to it.
proof fn losses_grow(replay: Replay, next: Submission) {
  claim every i in 0..replay.rules.size {
    if replay.classes[i].is_unused() and not passes_by_definition(replay.rules[i], next) {
      is_first_loss(replay.rules, i, replay.submitted + [next], replay.shadows.get(i))
    }
  }
}

// One that an earlier rule takes is its first loss, unless it has had one.
proof fn losses_are_noted(
  replay: Replay,
  next: Submission,
  taken_by: Int,
  key: Key,
  shadows: Map<Size, Shadow>,
) {
  require rule_of(replay.rules, next) == taken_by and key == key_for(replay.rules, taken_by, next)

  claim every i in 0..replay.rules.size {
    is_later = i > taken_by and replay.classes[i].is_unused()
    if is_later
        and is_noted(replay.rules[i], next, taken_by, key, replay.shadows.get(i), shadows.get(i)) {
      is_first_loss(replay.rules, i, replay.submitted + [next], shadows.get(i))
    }
  }
}

proof fn unused_means_unmatched(replay: Replay) {
  claim every i in 0..replay.rules.size {
    replay.classes[i].is_unused() == not is_matched(replay.rules, i, replay.submitted)
  }
}

proof fn filter_keeps_order<T: Exact>(items: [T], key: fn(T) -> Int, is_kept: fn(T) -> Bool) {
  require is_in_order(items, key)

  claim is_in_order(items.filter(is_kept), key)

  if items.size > 0 { filter_keeps_order(items[..items.size - 1], key, is_kept) }
}

proof fn admissions_keep_order(
  meter: Meter,
  rules: [Rule],
  rule: Int,
  key: Key,
  all: [Submission],
) {
  require meter.was_offered(charges_with(key, charges(rules, rule, all)))
  require is_in_order(all, submission => submission.line)

  claim is_in_order(meter.admitted, admission => admission.charge.line)

  keyed = charges(rules, rule, all)
  offered = charges_with(key, keyed)
  filter_keeps_order(all, each => each.line, each => rule_of(rules, each) == rule)
  filter_keeps_order(keyed, each => each.charge.line, each => each.key == key)
  filter_keeps_order(offered, each => each.line, each => each.cost <= meter.bucket.limit.burst)
}

proof fn times_keep_order(meter: Meter) {
  claim is_in_order(meter.admitted, admission => admission.time)
}
