// Plays a trace against the rules, one submission at a time.
part proofs/replay

import ./bucket { Nanoseconds, Tokens, parts_per_token }
import ./rules as rules { Rule }
import ./classify { rule_of, first_match, is_first_match, is_match, passes }
import ./input { BadLine }
import ./meter { Charge, Meter, is_offered }
import ./submissions { Columns, Submission, Trace }

// A submission that matched no rule. Its fields are kept as text, which takes far less memory.
pub data Unmetered { line: Size, arrival: Nanoseconds, description: Text }

// A submission that passed one rule's filter, but went to the earlier rule at `taken_by`.
pub data Shadow { line: Size, taken_by: Size }

// A rule that was no submission's first match. It has a shadow if any passed its filter.
pub data Unmatched { position: Size, shadow: Shadow? }

// A rule's meter is at its own position, which is also its key in `shadows`. That has the first
// submission that a rule lost to an earlier one before it had any of its own.
pub type Replay {
  pub readonly rules: List<Rule>,
  pub readonly meters: List<Meter>,
  pub readonly unmetered: List<Unmetered> = [],
  shadows: Map<Size, Shadow> = Map(),
  pub readonly submitted: ProofOnly<List<Submission>> = proof_only([]),
}
  claim @meters.size == @rules.size
  claim every i in 0..@rules.size { @meters[i].bucket.limit == @rules[i].limit }
  // Each rule was charged for just those submissions whose first match it is, in their order.
  claim every i in 0..@rules.size { @meters[i].was_offered(charges(@rules, i, @submitted)) }
  // The submissions that have no rule passed unmetered.
  claim @unmetered.map(each => (each.line, each.arrival))
    == @submitted
      .filter(submission => rule_of(@rules, submission) is none)
      .map(submission => (submission.line, submission.arrival))
  // However they're classified, no submission is lost or listed twice.
  claim every line: Size {
    @meters.sum(meter => times_listed(meter, line)) + @unmetered.count(each => each.line == line)
      == @submitted.count(submission => submission.line == line)
  }
  // A rule that has had no submission knows of the first that it lost.
  claim every i in 0..@rules.size {
    if @meters[i].is_unused() { is_first_loss(@rules, i, @submitted, @shadows.get(i)) }
  }

spec fn times_listed(meter: Meter, line: Int) -> Int {
  meter.admitted.count(admission => admission.charge.line == line)
    + meter.refused.count(charge => charge.line == line)
}

// What the rule at `position` should be charged for these submissions.
spec fn charges(rules: [Rule], position: Int, submissions: [Submission]) -> [Charge] {
  opaque
  submissions
    .filter(submission => rule_of(rules, submission) == position)
    .map(submission => charge_for(rules, position, submission))
}

spec fn charge_for(rules: [Rule], position: Int, submission: Submission) -> Charge {
  cost = if rules.get(position)?.cost == some(:bytes) { submission.bytes } else { 1 }
  Charge { line: submission.line, arrival: submission.arrival, cost }
}

// Whether the rule at `position` is the first match of any of these submissions.
spec fn is_matched(rules: [Rule], position: Int, submissions: [Submission]) -> Bool {
  submissions.any(submission => rule_of(rules, submission) == position)
}

// Whether `shadow` names the first submission that passes the filter at `position`, and the earlier
// rule that took it. If `shadow` is none, whether no submission passes that filter.
spec fn is_first_loss(
  rules: [Rule],
  position: Int,
  submissions: [Submission],
  shadow: Shadow?,
) -> Bool {
  opaque
  rule = rules.get(position) else return false
  lost = submissions.first_where(each => is_match(rule, each)) else return shadow is none
  shadow is some(named)
    and named.line == lost.line
    and rule_of(rules, lost) == named.taken_by
    and named.taken_by < position
}

// Whether this replay has these rules, and was given each of these rows once, in order.
pub spec fn Replay.is_replay_of(
  self,
  rules: [Rule],
  columns: Columns,
  rows: [List<List<u8>>],
) -> Bool {
  identical(@rules, rules)
    and @submitted.size == rows.size
    and every at, row in rows { @submitted[at].is_row(columns, row) }
}

// No submission leaves after one of its rule that's further down the trace.
pub proof fn nobody_is_overtaken(replay: Replay, rule: Size) {
  require rule < replay.meters.size
  require is_in_order(replay.submitted, submission => submission.line)

  claim every a in replay.meters[rule].admitted, b in replay.meters[rule].admitted {
    if a.charge.line < b.charge.line { a.time <= b.time }
  }

  admissions_keep_order(replay.meters[rule], replay.rules, rule, replay.submitted)
  times_keep_order(replay.meters[rule])
}

spec fn is_in_order<T: Exact>(items: [T], key: fn(T) -> Int) -> Bool {
  every later in 0..items.size, earlier in 0..later { key(items[earlier]) <= key(items[later]) }
}

// The rules must have passed `classify.check` for this trace.
pub fn run(take rules: List<Rule>, edit recorded: Trace) -> Replay {
  spec rows = (old recorded).rows_left()
  claim if succeeds { result.is_replay_of(old rules, old recorded.columns, rows) }

  // It only fails for a mistake in a row, or because the clock would run out.
  claim if fails { Trace.next failed _ or Replay.submit failed _ }

  var replay = Replay.new(rules)
  while recorded.next() is some(submission) {
    invariant recorded.rows_left() == rows[replay.submitted.size..]

    // The rows above those have all been submitted.
    invariant replay.is_replay_of(old rules, recorded.columns, rows[..replay.submitted.size])

    replay.submit(submission)
  }

  replay
}

fn Replay.new(take rules: List<Rule>) -> Replay {
  claim identical(result.rules, rules) and result.submitted.is_empty()

  // A replay starts with full buckets and empty lists.
  claim result.unmetered.is_empty() and result.shadows.is_empty()
  claim every meter in result.meters {
    meter.bucket.level == meter.bucket.limit.burst * parts_per_token
      and meter.admitted.is_empty()
      and meter.refused.is_empty()
  }

  meters = rules.map(rule => Meter.new(rule.limit))
  Replay { rules, meters }
}

fn Replay.submit(edit self, submission: Submission) {
  spec chosen = first_match(old @rules, submission)

  claim identical(@rules, old @rules)
  claim if succeeds { identical(@submitted, old @submitted + [submission]) }
  claim is_first_match(old @rules, submission, chosen)

  // No other rule is charged anything.
  claim every i in 0..@meters.size { chosen == some(i) or @meters[i] == (old @meters)[i] }

  // The chosen rule is charged exactly once, unless the clock would run out first.
  claim if chosen is some(i) {
    charge = Charge {
      line: submission.line,
      arrival: submission.arrival,
      cost: if @rules[i].cost is :bytes { submission.bytes } else { 1 },
    }

    if succeeds {
      is_offered((old @meters)[i], charge, @meters[i]) and @unmetered == old @unmetered
    } else {
      charge.cost <= @rules[i].limit.burst
        and not (old @meters)[i].bucket.can_pay(charge.cost, charge.arrival, Int.max_value())
    }
  }

  // With no rule, it's listed as unmetered.
  claim if chosen is none {
    succeeds
      and @unmetered.map(each => each.line)
        == (old @unmetered).map(each => each.line) + [submission.line]
  }

  proof charges_grow(@rules, @submitted, submission)
  proof losses_grow(self, submission)
  line = submission.line
  arrival = submission.arrival
  position = first_match(@rules, submission) else {
    @unmetered.push(Unmetered { line, arrival, description: submission.describe() })
    @submitted = proof_only(@submitted + [submission])
    return
  }

  cost = cost_of(submission, @rules[position])
  @meters[position].offer(Charge { line, arrival, cost }) catch _ {
    fail BadLine { line, message: "this submission would be admitted after 2^63 - 1 ns" }
  }

  // These two steps save the prover a long search for the claim about losses.
  prove not @meters[position].is_unused()
  prove every i in 0..position { not is_match(@rules[i], submission) }
  note_shadows(edit @shadows, @rules, @meters, submission, position)
  proof losses_are_noted(old self, submission, position, @shadows)
  @submitted = proof_only(@submitted + [submission])
}

// Each later rule whose filter the submission passes has lost it. This notes that for the rules
// that have had no submission, and no earlier loss.
fn note_shadows(
  edit shadows: Map<Size, Shadow>,
  rules: [Rule],
  meters: [Meter],
  submission: Submission,
  taken_by: Size,
) {
  proved require taken_by < rules.size and meters.size == rules.size

  claim every i in 0..rules.size {
    if i > taken_by and meters[i].is_unused() {
      is_noted(rules[i], submission, taken_by, (old shadows).get(i), shadows.get(i))
    } else {
      shadows.get(i) == (old shadows).get(i)
    }
  }

  for later in taken_by + 1..rules.size {
    invariant every i in 0..rules.size {
      if taken_by < i < later and meters[i].is_unused() {
        is_noted(rules[i], submission, taken_by, (old shadows).get(i), shadows.get(i))
      } else {
        shadows.get(i) == (old shadows).get(i)
      }
    }

    if meters[later].is_unused() and not shadows.has(later) and passes(rules[later], submission) {
      shadows[later] = Shadow { line: submission.line, taken_by }
    }
  }
}

// Whether `after` is the rule's first loss, if that was `before` until this submission was taken.
spec fn is_noted(
  rule: Rule,
  lost: Submission,
  taken_by: Int,
  before: Shadow?,
  after: Shadow?,
) -> Bool {
  if before is none and is_match(rule, lost) {
    after is some(shadow) and shadow.line == lost.line and shadow.taken_by == taken_by
  } else {
    after == before
  }
}

fn cost_of(submission: Submission, rule: Rule) -> Tokens {
  match rule.cost {
    :ops => 1
    :bytes => submission.bytes
  }
}

// In rule order.
pub fn Replay.never_matched(self) -> List<Unmatched> {
  // It lists just those rules that were no submission's first match, each once.
  claim result.map(rule => Int(rule.position))
    == range_list(0, @rules.size).filter(i => not is_matched(@rules, i, @submitted))
  claim every rule in result {
    is_first_loss(@rules, rule.position, @submitted, rule.shadow)
  }

  proof unused_means_unmatched(self)
  var unmatched = List<Unmatched>()
  for position, meter in @meters {
    if meter.is_unused() {
      unmatched.push(Unmatched { position, shadow: @shadows.get(position) })
    }
  }

  unmatched
}
