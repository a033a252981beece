// Lemmas for the claims in replay.stet.
part of replay

// One more submission is one more charge to its rule, and none to any other.
proof fn charges_grow(rules: [Rule], done: [Submission], next: Submission) {
  claim every i in 0..rules.size {
    if rule_of(rules, next) == i {
      charges(rules, i, done + [next]) == charges(rules, i, done) + [charge_for(rules, i, next)]
    } else {
      charges(rules, i, done + [next]) == charges(rules, i, done)
    }
  }
}

proof fn charges_split(rules: [Rule], rule: Int, key: Key, all: [Submission]) {
  claim charges_with(key, charges(rules, rule, all)) == own_charges(rules, rule, key, all)

  if all.size > 0 { charges_split(rules, rule, key, all[..all.size - 1]) }
}

// Each rule that's still unused knows of its first loss, if the next submission was noted for the
// rules below its own. No other rule can have lost it.
proof fn losses_grow(
  before: Replay,
  next: Submission,
  classes: [Classes],
  shadows: Map<Size, Shadow>,
) {
  spec chosen = rule_of(before.rules, next)

  require classes.size == before.rules.size
  require every i in 0..classes.size {
    if classes[i].is_unused() { before.classes[i].is_unused() and chosen != some(i) }
  }

  require every i in 0..classes.size {
    if chosen is some(taken_by) and taken_by < i and classes[i].is_unused() {
      key = key_for(before.rules, taken_by, next)
      is_noted(before.rules[i], next, taken_by, key, before.shadows.get(i), shadows.get(i))
    } else {
      shadows.get(i) == before.shadows.get(i)
    }
  }

  claim every i in 0..classes.size {
    if classes[i].is_unused() {
      is_first_loss(before.rules, i, before.submitted + [next], shadows.get(i))
    }
  }
}

proof fn unused_means_unmatched(replay: Replay) {
  claim every i in 0..replay.rules.size {
    replay.classes[i].is_unused() == not is_matched(replay.rules, i, replay.submitted)
  }
}

proof fn filter_keeps_order<T: Exact>(items: [T], key: fn(T) -> Int, is_kept: fn(T) -> Bool) {
  require is_in_order(items, key)

  claim is_in_order(items.filter(is_kept), key)

  if items.size > 0 { filter_keeps_order(items[..items.size - 1], key, is_kept) }
}

proof fn admissions_keep_order(
  meter: Meter,
  rules: [Rule],
  rule: Int,
  key: Key,
  all: [Submission],
) {
  require meter.was_offered(charges_with(key, charges(rules, rule, all)))
  require is_in_order(all, submission => submission.line)

  claim is_in_order(meter.admitted, admission => admission.charge.line)

  keyed = charges(rules, rule, all)
  offered = charges_with(key, keyed)
  filter_keeps_order(all, each => each.line, each => rule_of(rules, each) == rule)
  filter_keeps_order(keyed, each => each.charge.line, each => each.key == key)
  filter_keeps_order(offered, each => each.line, each => each.cost <= meter.bucket.limit.burst)
}

proof fn times_keep_order(meter: Meter) {
  claim is_in_order(meter.admitted, admission => admission.time)
}
