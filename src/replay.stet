// Plays a trace against the classes, one submission at a time.
part proofs/replay

import ./bucket { Nanoseconds, Tokens, parts_per_token }
import ./classes { Class }
import ./classify { class_of, first_match, is_first_match, is_match, passes }
import ./input { BadLine }
import ./meter { Charge, Meter, is_offered }
import ./submissions { Columns, Submission, Trace }

// A submission that matched no class. Its fields are kept as text, which takes far less memory.
pub data Unmetered { line: Size, arrival: Nanoseconds, description: Text }

// A submission that passed one class's filter, but went to the earlier class at `taken_by`.
pub data Shadow { line: Size, taken_by: Size }

// A rule that was no submission's first match. It has a shadow if any passed its filter.
pub data Unmatched { position: Size, shadow: Shadow? }

// A class's meter is at its own position, which is also its key in `shadows`. That has the first
// submission that a class lost to an earlier one before it had any of its own.
pub type Replay {
  pub readonly classes: List<Class>,
  pub readonly meters: List<Meter>,
  pub readonly unmetered: List<Unmetered> = [],
  shadows: Map<Size, Shadow> = Map(),
  pub readonly submitted: ProofOnly<List<Submission>> = proof_only([]),
}
  claim @meters.size == @classes.size
  claim every i in 0..@classes.size { @meters[i].bucket.limit == @classes[i].limit }
  // Each class was charged for just those submissions whose first match it is, in their order.
  claim every i in 0..@classes.size { @meters[i].was_offered(charges(@classes, i, @submitted)) }
  // The submissions that have no class passed unmetered.
  claim @unmetered.map(each => (each.line, each.arrival))
    == @submitted
      .filter(submission => class_of(@classes, submission) is none)
      .map(submission => (submission.line, submission.arrival))
  // However they're classified, no submission is lost or listed twice.
  claim every line: Size {
    @meters.sum(meter => times_listed(meter, line)) + @unmetered.count(each => each.line == line)
      == @submitted.count(submission => submission.line == line)
  }
  // A class that has had no submission knows of the first that it lost.
  claim every i in 0..@classes.size {
    if @meters[i].is_unused() { is_first_loss(@classes, i, @submitted, @shadows.get(i)) }
  }

spec fn times_listed(meter: Meter, line: Int) -> Int {
  meter.admitted.count(admission => admission.charge.line == line)
    + meter.refused.count(charge => charge.line == line)
}

// What the class at `position` should be charged for these submissions.
spec fn charges(classes: [Class], position: Int, submissions: [Submission]) -> [Charge] {
  opaque
  submissions
    .filter(submission => class_of(classes, submission) == position)
    .map(submission => charge_for(classes, position, submission))
}

spec fn charge_for(classes: [Class], position: Int, submission: Submission) -> Charge {
  cost = if classes.get(position)?.cost == some(:bytes) { submission.bytes } else { 1 }
  Charge { line: submission.line, arrival: submission.arrival, cost }
}

// Whether the class at `position` is the first match of any of these submissions.
spec fn is_matched(classes: [Class], position: Int, submissions: [Submission]) -> Bool {
  submissions.any(submission => class_of(classes, submission) == position)
}

// Whether `shadow` names the first submission that passes the filter at `position`, and the earlier
// class that took it. If `shadow` is none, whether no submission passes that filter.
spec fn is_first_loss(
  classes: [Class],
  position: Int,
  submissions: [Submission],
  shadow: Shadow?,
) -> Bool {
  opaque
  class = classes.get(position) else return false
  lost = submissions.first_where(each => is_match(class, each)) else return shadow is none
  shadow is some(named)
    and named.line == lost.line
    and class_of(classes, lost) == named.taken_by
    and named.taken_by < position
}

// Whether this replay has these classes, and was given each of these rows once, in order.
pub spec fn Replay.is_replay_of(
  self,
  classes: [Class],
  columns: Columns,
  rows: [List<List<u8>>],
) -> Bool {
  identical(@classes, classes)
    and @submitted.size == rows.size
    and every at, row in rows { @submitted[at].is_row(columns, row) }
}

// No submission leaves after one of its class that's further down the trace.
pub proof fn nobody_is_overtaken(replay: Replay, class: Size) {
  require class < replay.meters.size
  require is_in_order(replay.submitted, submission => submission.line)

  claim every a in replay.meters[class].admitted, b in replay.meters[class].admitted {
    if a.charge.line < b.charge.line { a.time <= b.time }
  }

  admissions_keep_order(replay.meters[class], replay.classes, class, replay.submitted)
  times_keep_order(replay.meters[class])
}

spec fn is_in_order<T: Exact>(items: [T], key: fn(T) -> Int) -> Bool {
  every later in 0..items.size, earlier in 0..later { key(items[earlier]) <= key(items[later]) }
}

// The classes must have passed `classify.check` for this trace.
pub fn run(take classes: List<Class>, edit recorded: Trace) -> Replay {
  spec rows = (old recorded).rows_left()
  claim if succeeds { result.is_replay_of(old classes, old recorded.columns, rows) }

  // It only fails for a mistake in a row, or because the clock would run out.
  claim if fails { Trace.next failed _ or Replay.submit failed _ }

  var replay = Replay.new(classes)
  while recorded.next() is some(submission) {
    invariant recorded.rows_left() == rows[replay.submitted.size..]

    // The rows above those have all been submitted.
    invariant replay.is_replay_of(old classes, recorded.columns, rows[..replay.submitted.size])

    replay.submit(submission)
  }

  replay
}

fn Replay.new(take classes: List<Class>) -> Replay {
  claim identical(result.classes, classes) and result.submitted.is_empty()

  // A replay starts with full buckets and empty lists.
  claim result.unmetered.is_empty() and result.shadows.is_empty()
  claim every meter in result.meters {
    meter.bucket.level == meter.bucket.limit.burst * parts_per_token
      and meter.admitted.is_empty()
      and meter.refused.is_empty()
  }

  meters = classes.map(class => Meter.new(class.limit))
  Replay { classes, meters }
}

fn Replay.submit(edit self, submission: Submission) {
  spec chosen = first_match(old @classes, submission)

  claim identical(@classes, old @classes)
  claim if succeeds { identical(@submitted, old @submitted + [submission]) }
  claim is_first_match(old @classes, submission, chosen)

  // No other class is charged anything.
  claim every i in 0..@meters.size { chosen == some(i) or @meters[i] == (old @meters)[i] }

  // The chosen class is charged exactly once, unless the clock would run out first.
  claim if chosen is some(i) {
    charge = Charge {
      line: submission.line,
      arrival: submission.arrival,
      cost: if @classes[i].cost is :bytes { submission.bytes } else { 1 },
    }

    if succeeds {
      is_offered((old @meters)[i], charge, @meters[i]) and @unmetered == old @unmetered
    } else {
      charge.cost <= @classes[i].limit.burst
        and not (old @meters)[i].bucket.can_pay(charge.cost, charge.arrival, Int.max_value())
    }
  }

  // With no class, it's listed as unmetered.
  claim if chosen is none {
    succeeds
      and @unmetered.map(each => each.line)
        == (old @unmetered).map(each => each.line) + [submission.line]
  }

  proof charges_grow(@classes, @submitted, submission)
  proof losses_grow(self, submission)
  line = submission.line
  arrival = submission.arrival
  position = first_match(@classes, submission) else {
    @unmetered.push(Unmetered { line, arrival, description: submission.describe() })
    @submitted = proof_only(@submitted + [submission])
    return
  }

  cost = cost_of(submission, @classes[position])
  @meters[position].offer(Charge { line, arrival, cost }) catch _ {
    fail BadLine { line, message: "this submission would be admitted after 2^63 - 1 ns" }
  }

  // These two steps save the prover a long search for the claim about losses.
  prove not @meters[position].is_unused()
  prove every i in 0..position { not is_match(@classes[i], submission) }
  note_shadows(edit @shadows, @classes, @meters, submission, position)
  proof losses_are_noted(old self, submission, position, @shadows)
  @submitted = proof_only(@submitted + [submission])
}

// Each later class whose filter the submission passes has lost it. This notes that for the classes
// that have had no submission, and no earlier loss.
fn note_shadows(
  edit shadows: Map<Size, Shadow>,
  classes: [Class],
  meters: [Meter],
  submission: Submission,
  taken_by: Size,
) {
  proved require taken_by < classes.size and meters.size == classes.size

  claim every i in 0..classes.size {
    if i > taken_by and meters[i].is_unused() {
      is_noted(classes[i], submission, taken_by, (old shadows).get(i), shadows.get(i))
    } else {
      shadows.get(i) == (old shadows).get(i)
    }
  }

  for later in taken_by + 1..classes.size {
    invariant every i in 0..classes.size {
      if taken_by < i < later and meters[i].is_unused() {
        is_noted(classes[i], submission, taken_by, (old shadows).get(i), shadows.get(i))
      } else {
        shadows.get(i) == (old shadows).get(i)
      }
    }

    if meters[later].is_unused() and not shadows.has(later) and passes(classes[later], submission) {
      shadows[later] = Shadow { line: submission.line, taken_by }
    }
  }
}

// Whether `after` is the class's first loss, if that was `before` until this submission was taken.
spec fn is_noted(
  class: Class,
  lost: Submission,
  taken_by: Int,
  before: Shadow?,
  after: Shadow?,
) -> Bool {
  if before is none and is_match(class, lost) {
    after is some(shadow) and shadow.line == lost.line and shadow.taken_by == taken_by
  } else {
    after == before
  }
}

fn cost_of(submission: Submission, class: Class) -> Tokens {
  match class.cost {
    :ops => 1
    :bytes => submission.bytes
  }
}

// In rule order.
pub fn Replay.never_matched(self) -> List<Unmatched> {
  // It lists just those rules that were no submission's first match, each once.
  claim result.map(rule => Int(rule.position))
    == range_list(0, @classes.size).filter(i => not is_matched(@classes, i, @submitted))
  claim every rule in result {
    is_first_loss(@classes, rule.position, @submitted, rule.shadow)
  }

  proof unused_means_unmatched(self)
  var rules = List<Unmatched>()
  for position, meter in @meters {
    if meter.is_unused() {
      rules.push(Unmatched { position, shadow: @shadows.get(position) })
    }
  }

  rules
}
