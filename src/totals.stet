// Works out the numbers in the report's table, and the order of a rule's classes.
import ./classes { Classes }
import ./meter { Admission }

// The numbers in one row of the table.
pub data Totals { admitted: Int, refused: Int, worst: Admission? }

// The class at `position` in its rule's meters.
pub data Ranked { position: Size, totals: Totals }

// The longest worst wait comes first, and classes that admitted nothing come last. Classes that tie
// stay in the order of their first submissions.
pub fn rank(classes: Classes) -> List<Ranked> {
  // Each class is there once, with its own numbers.
  claim result.size == classes.meters.size
  claim every class in result {
    class.position < classes.meters.size and {
      meter = classes.meters.value_at(class.position)
      class.totals.admitted == meter.admitted.size
        and class.totals.refused == meter.refused.size
        and class.totals.worst == meter.worst()
    }
  }

  claim every later in 0..result.size, earlier in 0..later {
    is_above(result[earlier], result[later])
  }

  var ranked = List.filled_by(classes.meters.size, position => {
    meter = classes.meters.value_at(position)
    totals = Totals {
      admitted: meter.admitted.size,
      refused: meter.refused.size,
      worst: meter.worst(),
    }

    Ranked { position, totals }
  })

  ranked.sort_by(class => if class.totals.worst is some(worst) { -worst.wait() } else { 1 })
  ranked
}

spec fn is_above(upper: Ranked, lower: Ranked) -> Bool {
  match (upper.totals.worst, lower.totals.worst) {
    (some(a), some(b)) =>
      waited(a) > waited(b) or (waited(a) == waited(b) and upper.position < lower.position)
    (some(_), none) => true
    (none, some(_)) => false
    (none, none) => upper.position < lower.position
  }
}

spec fn waited(admission: Admission) -> Int { admission.time - admission.charge.arrival }

// Whether `whole` has the totals of these rows, and their longest wait with the lowest line.
pub spec fn adds_up(rows: [Totals], whole: Totals) -> Bool {
  whole.admitted == rows.sum(row => row.admitted)
    and whole.refused == rows.sum(row => row.refused)
    and (whole.worst is none or any row in rows { row.worst == whole.worst })
    and every row in rows { is_no_worse(row.worst, whole.worst) }
}

spec fn is_no_worse(part: Admission?, whole: Admission?) -> Bool {
  a = part else return true
  b = whole else return false
  waited(a) < waited(b) or (waited(a) == waited(b) and a.charge.line >= b.charge.line)
}

pub fn total(classes: [Ranked]) -> Totals {
  claim adds_up(classes.map(class => class.totals), result)

  Totals {
    admitted: classes.sum(class => class.totals.admitted),
    refused: classes.sum(class => class.totals.refused),
    worst: classes
      .filter_map(class => class.totals.worst)
      .max_by(worst => (worst.wait(), -worst.charge.line)),
  }
}
