// Plays a trace against the rules, one submission at a time.
part proofs/replay

import ./bucket { Nanoseconds, Positive, Tokens }
import ./classes { Classes, Key, KeyedCharge, charges_with, is_offered_to }
import ./classify { first_match, is_first_match, passes, passes_by_definition, rule_of }
import ./descriptions { Description, describe_submission }
import ./input { BadLine }
import ./meter { Charge, Meter }
import ./rules { Rule }
import ./submissions { Cell, Columns, Submission, Trace, spans_lines }

// A submission that matched no rule. Its fields are kept as text, which takes far less memory.
pub data Unmetered { line: Size, arrival: Nanoseconds, description: Description }

// A submission that passed one rule's filter, but went to the class with this key, of the earlier
// rule at `taken_by`.
pub data Shadow { line: Size, taken_by: Size, key: Key }

// A rule that was no submission's first match. It has a shadow if any passed its filter.
pub data Unmatched { position: Size, shadow: Shadow? }

// A rule's classes are at its own position, which is also its key in `shadows`. That has the first
// submission that a rule lost to an earlier one before it had any of its own.
pub type Replay {
  pub readonly rules: List<Rule>,
  pub readonly tick: Positive,
  pub readonly classes: List<Classes>,
  pub readonly unmetered: List<Unmetered> = [],
  shadows: Map<Size, Shadow> = Map(),
  pub readonly submitted: ProofOnly<List<Submission>> = proof_only([]),
}
  claim @classes.size == @rules.size
  claim every i in 0..@rules.size { @classes[i].limit == @rules[i].limit }
  // The ticks are the same for every class.
  claim every each in @classes { each.tick == @tick }
  // Each rule was charged for just those submissions whose first match it is, in their order.
  claim every i in 0..@rules.size { @classes[i].offered == charges(@rules, i, @submitted) }
  // The submissions that have no rule passed unmetered.
  claim @unmetered.map(each => (each.line, each.arrival))
    == @submitted
      .filter(submission => rule_of(@rules, submission) is none)
      .map(submission => (submission.line, submission.arrival))
  // However they're classified, no submission is lost or listed twice.
  claim every line: Size {
    @classes.sum(each => each.times_listed(line)) + @unmetered.count(each => each.line == line)
      == @submitted.count(submission => submission.line == line)
  }
  // A rule that has had no submission knows of the first that it lost.
  claim every i in 0..@rules.size {
    if @classes[i].is_unused() { is_first_loss(@rules, i, @submitted, @shadows.get(i)) }
  }

// What the rule at `position` should be charged for these submissions.
spec fn charges(rules: [Rule], position: Int, submissions: [Submission]) -> [KeyedCharge] {
  opaque
  submissions
    .filter(submission => rule_of(rules, submission) == position)
    .map(submission => charge_for(rules, position, submission))
}

spec fn charge_for(rules: [Rule], position: Int, submission: Submission) -> KeyedCharge {
  cost = if rules.get(position)?.cost == some(:bytes) { submission.bytes } else { 1 }
  KeyedCharge {
    key: key_for(rules, position, submission),
    charge: Charge { line: submission.line, arrival: submission.arrival, cost },
  }
}

spec fn key_for(rules: [Rule], position: Int, submission: Submission) -> [Cell] {
  rule = rules.get(position) else return []
  submission.cells_in(rule.per)
}

// Whether the rule at `position` is the first match of any of these submissions.
spec fn is_matched(rules: [Rule], position: Int, submissions: [Submission]) -> Bool {
  submissions.any(submission => rule_of(rules, submission) == position)
}

// Whether `shadow` names the first submission that passes the filter at `position`, and the class
// of an earlier rule that took it. If `shadow` is none, whether no submission passes that filter.
spec fn is_first_loss(
  rules: [Rule],
  position: Int,
  submissions: [Submission],
  shadow: Shadow?,
) -> Bool {
  opaque
  rule = rules.get(position) else return false
  lost =
    submissions.first_where(each => passes_by_definition(rule, each)) else return shadow is none
  shadow is some(named)
    and named.line == lost.line
    and rule_of(rules, lost) == named.taken_by
    and named.taken_by < position
    and named.key == key_for(rules, named.taken_by, lost)
}

// Whether this replay has these rules, and was given each of these rows once, in order.
pub spec fn Replay.is_replay_of(
  self,
  rules: [Rule],
  columns: Columns,
  rows: [List<List<u8>>],
) -> Bool {
  identical(@rules, rules)
    and @submitted.size == rows.size
    and every at, row in rows { @submitted[at].is_row(columns, row) }
}

// A class was charged for just those submissions that have its rule as their first match and its
// key as their `per=` cells, in their order. If there are none, there's no such class.
pub proof fn class_has_just_its_own(replay: Replay, rule: Size, key: Key) {
  require rule < replay.rules.size

  spec own = own_charges(replay.rules, rule, key, replay.submitted)
  claim if replay.classes[rule].meters.get(key) is some(meter) {
    not own.is_empty()
      and meter.bucket.limit == replay.rules[rule].limit
      and meter.bucket.tick == replay.tick
      and meter.was_offered(own)
  } else {
    own.is_empty()
  }

  charges_split(replay.rules, rule, key, replay.submitted)
}

spec fn own_charges(rules: [Rule], position: Int, key: Key, submissions: [Submission]) -> [Charge] {
  opaque
  submissions
    .filter(each => rule_of(rules, each) == position and key_for(rules, position, each) == key)
    .map(each => charge_for(rules, position, each).charge)
}

// No submission leaves after one of its class that's further down the trace.
pub proof fn nobody_is_overtaken(replay: Replay, rule: Size, key: Key) {
  require rule < replay.classes.size and replay.classes[rule].meters.has(key)
  require is_in_order(replay.submitted, submission => submission.line)

  spec meter = replay.classes[rule].meters[key]
  claim every a in meter.admitted, b in meter.admitted {
    if a.charge.line < b.charge.line { a.time <= b.time }
  }

  admissions_keep_order(meter, replay.rules, rule, key, replay.submitted)
  times_keep_order(meter)
}

spec fn is_in_order<T: Exact>(items: [T], key: fn(T) -> Int) -> Bool {
  every later in 0..items.size, earlier in 0..later { key(items[earlier]) <= key(items[later]) }
}

// The rules must have passed `validate.check` for this trace. A submission that has to wait leaves
// at a multiple of `tick` nanoseconds.
pub fn run(take rules: List<Rule>, tick: Positive, edit recorded: Trace) -> Replay {
  spec rows = (old recorded).rows_left()
  claim if succeeds { result.is_replay_of(old rules, old recorded.columns, rows) }
  claim if succeeds { result.tick == tick }
  claim if succeeds {
    (recorded.first_spanning_row is not none)
      == (old recorded.first_spanning_row is not none or any row in rows { spans_lines(row) })
  }

  // It only fails for a mistake in a row, or because the clock would run out.
  claim if fails { Trace.next failed _ or Replay.submit failed _ }

  var replay = Replay.new(rules, tick)
  while recorded.next() is some(submission) {
    invariant recorded.rows_left() == rows[replay.submitted.size..]

    // Every row that has been read has been submitted.
    invariant replay.is_replay_of(old rules, recorded.columns, rows[..replay.submitted.size])

    replay.submit(submission)
  }

  replay
}

fn Replay.new(take rules: List<Rule>, tick: Positive) -> Replay {
  claim identical(result.rules, rules) and result.tick == tick and result.submitted.is_empty()

  // A replay starts with empty lists and no classes. Each of those will start with a full bucket.
  claim result.unmetered.is_empty() and result.shadows.is_empty()
  claim every each in result.classes { each.meters.is_empty() }

  classes = rules.map(rule => Classes.new(rule.limit, tick))
  Replay { rules, tick, classes }
}

// Charges the submission to a class of its first match, or else lists it as unmetered.
fn Replay.submit(edit self, submission: Submission) {
  spec chosen = first_match(old @rules, submission)

  claim identical(@rules, old @rules) and @tick == old @tick
  claim if succeeds { identical(@submitted, old @submitted + [submission]) }
  claim is_first_match(old @rules, submission, chosen)

  // No other rule is charged anything.
  claim every i in 0..@classes.size {
    chosen == some(i) or identical(@classes[i], (old @classes)[i])
  }

  // Just one of the chosen rule's classes is charged, once, unless the clock would run out first.
  claim if chosen is some(i) {
    charge = Charge {
      line: submission.line,
      arrival: submission.arrival,
      cost: if @rules[i].cost is :bytes { submission.bytes } else { 1 },
    }

    key = submission.cells_in(@rules[i].per)
    is_offered_to((old @classes)[i], key, charge, @classes[i], succeeds)
      and @unmetered == old @unmetered
  }

  // With no rule, it's listed as unmetered.
  claim if chosen is none {
    succeeds
      and @unmetered.map(each => each.line)
        == (old @unmetered).map(each => each.line) + [submission.line]
  }

  line = submission.line
  arrival = submission.arrival
  if first_match(@rules, submission) is some(position) {
    cost = cost_of(submission, @rules[position])
    key = submission.cells(@rules[position].per)
    @classes[position].offer(key, Charge { line, arrival, cost }) catch _ {
      fail BadLine { line, message: "this submission would be admitted after 2^63 - 1 ns" }
    }

    note_shadows(edit @shadows, @rules, @classes, submission, position, key)
  } else {
    @unmetered.push(Unmetered { line, arrival, description: describe_submission(submission) })
  }

  // The claims on Replay now have to cover this submission too.
  proof charges_grow(@rules, @submitted, submission)
  proof losses_grow(old self, submission, @classes, @shadows)
  @submitted = proof_only(@submitted + [submission])
}

// Each later rule whose filter the submission passes has lost it. This notes that for the rules
// that have had no submission, and no earlier loss.
fn note_shadows(
  edit shadows: Map<Size, Shadow>,
  rules: [Rule],
  classes: [Classes],
  submission: Submission,
  taken_by: Size,
  key: Key,
) {
  proved require taken_by < rules.size and classes.size == rules.size

  claim every i in 0..rules.size {
    if i > taken_by and classes[i].is_unused() {
      is_noted(rules[i], submission, taken_by, key, (old shadows).get(i), shadows.get(i))
    } else {
      shadows.get(i) == (old shadows).get(i)
    }
  }

  for later in taken_by + 1..rules.size {
    invariant every i in 0..rules.size {
      if taken_by < i < later and classes[i].is_unused() {
        is_noted(rules[i], submission, taken_by, key, (old shadows).get(i), shadows.get(i))
      } else {
        shadows.get(i) == (old shadows).get(i)
      }
    }

    if classes[later].is_unused() and not shadows.has(later) and passes(rules[later], submission) {
      shadows[later] = Shadow { line: submission.line, taken_by, key }
    }
  }
}

// Whether `after` is the rule's first loss, if that was `before` until this submission was taken.
spec fn is_noted(
  rule: Rule,
  lost: Submission,
  taken_by: Int,
  key: Key,
  before: Shadow?,
  after: Shadow?,
) -> Bool {
  if before is none and passes_by_definition(rule, lost) {
    after is some(shadow)
      and shadow.line == lost.line
      and shadow.taken_by == taken_by
      and shadow.key == key
  } else {
    after == before
  }
}

fn cost_of(submission: Submission, rule: Rule) -> Tokens {
  match rule.cost {
    :ops => 1
    :bytes => submission.bytes
  }
}

// Returns the rules that were no submission's first match, in rule order.
pub fn Replay.never_matched(self) -> List<Unmatched> {
  // It lists just those rules that were no submission's first match, each once.
  claim result.map(rule => Int(rule.position))
    == range_list(0, @rules.size).filter(i => not is_matched(@rules, i, @submitted))
  claim every rule in result {
    is_first_loss(@rules, rule.position, @submitted, rule.shadow)
  }

  proof unused_means_unmatched(self)
  var unmatched = List<Unmatched>()
  for position, each in @classes {
    if each.is_unused() {
      unmatched.push(Unmatched { position, shadow: @shadows.get(position) })
    }
  }

  unmatched
}
