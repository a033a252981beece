// Works out the numbers in the report's table, and the order of a rule's classes.
import ./bucket { Positive }
import ./classes { Classes }
import ./meter { Admission }

// The numbers in one row of the table.
pub data Totals { admitted: Int, refused: Int, worst: Admission? }

// The class at `position` in its rule's meters, with its row's numbers.
pub data Ranked { position: Size, totals: Totals }

// The longest worst wait comes first, and classes that admitted nothing come last. Classes that tie
// stay in the order of their first submissions.
pub fn rank(classes: Classes) -> List<Ranked> {
  // Each class is there once, with its own numbers.
  claim result.size == classes.meters.size
  claim every class in result {
    class.position < classes.meters.size and {
      meter = classes.meters.value_at(class.position)
      class.totals.admitted == meter.admitted.size
        and class.totals.refused == meter.refused.size
        and class.totals.worst == meter.worst()
    }
  }

  claim every later in 0..result.size, earlier in 0..later {
    is_above(result[earlier], result[later])
  }

  var ranked = List.filled_by(classes.meters.size, position => {
    meter = classes.meters.value_at(position)
    totals = Totals {
      admitted: meter.admitted.size,
      refused: meter.refused.size,
      worst: meter.worst(),
    }

    Ranked { position, totals }
  })

  ranked.sort_by(class => if class.totals.worst is some(worst) { -worst.wait() } else { 1 })
  ranked
}

spec fn is_above(upper: Ranked, lower: Ranked) -> Bool {
  match (upper.totals.worst, lower.totals.worst) {
    (some(a), some(b)) =>
      waited(a) > waited(b) or (waited(a) == waited(b) and upper.position < lower.position)
    (some(_), none) => true
    (none, some(_)) => false
    (none, none) => upper.position < lower.position
  }
}

spec fn waited(admission: Admission) -> Int { admission.time - admission.charge.arrival }

// Whether `whole` has the totals of these rows, and their longest wait with the lowest line.
pub spec fn adds_up(rows: [Totals], whole: Totals) -> Bool {
  whole.admitted == rows.sum(row => row.admitted)
    and whole.refused == rows.sum(row => row.refused)
    and (whole.worst is none or any row in rows { is_no_worse(whole.worst, row.worst) })
    and every row in rows { is_no_worse(row.worst, whole.worst) }
}

spec fn is_no_worse(part: Admission?, whole: Admission?) -> Bool {
  a = part else return true
  b = whole else return false
  waited(a) < waited(b) or (waited(a) == waited(b) and a.charge.line >= b.charge.line)
}

fn total(classes: [Ranked]) -> Totals {
  claim adds_up(classes.map(class => class.totals), result)

  Totals {
    admitted: classes.sum(class => class.totals.admitted),
    refused: classes.sum(class => class.totals.refused),
    worst: classes
      .filter_map(class => class.totals.worst)
      .max_by(worst => (worst.wait(), -worst.charge.line)),
  }
}

// One row that stands for `count` classes.
pub data Folded { count: Size, totals: Totals }

// A rule's own row, and the rows that go under it.
pub data Rows { rule: Totals, kept: [Ranked], folded: Folded? }

// Keeps the first `top` classes, or all if it's none, and folds the rest into one row.
pub fn rows(classes: [Ranked], top: Positive?) -> Rows {
  claim result.kept == classes[..min(top else classes.size, classes.size)]
  claim adds_up(classes.map(class => class.totals), result.rule)
  claim {
    rest = classes[result.kept.size..].map(class => class.totals)
    if result.folded is some(folded) {
      folded.count == rest.size and rest.size > 0 and adds_up(rest, folded.totals)
    } else {
      rest.is_empty()
    }
  }

  // The rows under a rule add up to its row.
  claim adds_up(result.under(), result.rule)

  kept = classes.first_items(top else classes.size)
  rest = classes[kept.size..]
  folded: Folded? = if rest.is_empty() {
    none
  } else {
    Folded { count: rest.size, totals: total(rest) }
  }

  Rows { rule: total(classes), kept, folded }
}

spec fn Rows.under(self) -> [Totals] {
  kept = @kept.map(class => class.totals)
  if @folded is some(folded) { kept + [folded.totals] } else { kept }
}
