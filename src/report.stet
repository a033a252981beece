// Writes a finished replay as text for a terminal. Text from either file comes as a `Description`,
// which is safe to print.
import unicode
import ./bucket { Positive }
import ./classes { Key }
import ./descriptions { describe_class, describe_rule }
import ./meter { Admission, Meter }
import ./replay { Replay, Unmatched }
import ./rules { Rule }
import ./totals { Ranked, Totals }

// What a report is about. `first_spanning_row` is the line on which the trace's first row that
// spans lines begins.
pub data Findings { replay: Replay, first_spanning_row: Size? }

// A summary leaves out the lines about single submissions.
pub type Detail = summary | full

// Passes the report to `print` a line at a time, since it may have millions of them. The table
// has at most `top` classes under each rule.
pub fn write<E>(findings: Findings, detail: Detail, top: Positive?, print: fn(Str) fails E) {
  replay = findings.replay
  ranks = replay.classes.map(classes => totals.rank(classes))
  for line in class_table(replay, ranks, top).lines() { print(line) }
  if findings.first_spanning_row is some(line) {
    print(
      "Note: a quoted cell has a line break, first in the row on trace line {line}."
        + " The lines that it joins count as one row."
    )
  }

  for_each_class(replay, ranks, (rule, key, meter) => write_note(rule, key, meter, print))
  if detail is :full {
    for_each_class(replay, ranks, (rule, key, meter) => write_lists(rule, key, meter, print))
  }

  print("")
  print("Submissions that passed unmetered: {replay.unmetered.size}")
  if detail is :full {
    for each in replay.unmetered {
      print("  line {each.line}, at {each.arrival} ns: {each.description}")
    }
  }

  unmatched = replay.never_matched()
  print("")
  print("Rules that never matched: {unmatched.size}")
  for rule in unmatched { print("  {describe_unmatched(rule, replay.rules)}") }
}

// In the table's order. `ranks` has each rule's classes.
fn for_each_class<E>(replay: Replay, ranks: [List<Ranked>], visit: fn(Rule, Key, Meter) fails E) {
  for i, rule in replay.rules {
    meters = replay.classes[i].meters
    for class in ranks[i] {
      visit(rule, meters.key_at(class.position), meters.value_at(class.position))
    }
  }
}

fn class_table(replay: Replay, ranks: [List<Ranked>], top: Positive?) -> Text {
  var cells: List<List<Text>> = [["class", "admitted", "refused", "worst_wait_ns", "worst_line"]]
  for i, rule in replay.rules {
    rows = totals.rows(ranks[i], top)
    cells.push(table_row("{describe_rule(rule)}", rows.rule))
    if rule.per.is_empty() { continue }

    for class in rows.kept {
      key = replay.classes[i].meters.key_at(class.position)
      cells.push(table_row("  {describe_class(rule, key)}", class.totals))
    }

    if rows.folded is some(rest) { cells.push(table_row("  ({rest.count} more)", rest.totals)) }
  }

  unicode.format_table(cells, [:left, :right, :right, :right, :right])
}

fn table_row(take name: Text, numbers: Totals) -> List<Text> {
  [
    name,
    "{numbers.admitted}",
    "{numbers.refused}",
    numbers.worst.map(admission => "{admission.wait()}") else "-",
    numbers.worst.map(admission => "{admission.charge.line}") else "-",
  ]
}

fn write_note<E>(rule: Rule, key: Key, meter: Meter, print: fn(Str) fails E) {
  charge = meter.first_out_of_order() else return
  print(
    "Note: time goes backward in {describe_class(rule, key)}, first on trace line {charge.line}."
      + " Its submissions still leave in trace order."
  )
}

fn write_lists<E>(rule: Rule, key: Key, meter: Meter, print: fn(Str) fails E) {
  name = describe_class(rule, key)
  if not meter.admitted.is_empty() {
    print("")
    print("Admitted by {name}:")
    write_waits(meter.admitted, print)
  }

  if not meter.refused.is_empty() {
    print("")
    print("Refused by {name}, as larger than its burst of {rule.limit.burst}:")
    for charge in meter.refused {
      print("  line {charge.line}, at {charge.arrival} ns: bytes={charge.cost}")
    }
  }
}

const wait_headings: List<Text> = ["line", "arrival_ns", "admitted_ns", "wait_ns"]

fn wait_cells(admission: Admission) -> [Int; 4] {
  [admission.charge.line, admission.charge.arrival, admission.time, admission.wait()]
}

// This pads the cells itself, since `unicode.format_table` would need them all in memory at once.
fn write_waits<E>(admitted: [Admission], print: fn(Str) fails E) {
  var largest = [0; 4]
  for admission in admitted {
    for column, cell in wait_cells(admission) { largest[column] = max(largest[column], cell) }
  }

  widths = List.filled_by(4, column => max(wait_headings[column].size, "{largest[column]}".size))
  print(padded_row(wait_headings, widths))
  for admission in admitted {
    print(padded_row(wait_cells(admission).map(cell => "{cell}"), widths))
  }
}

fn padded_row(cells: [Text], widths: [Int]) -> Text {
  var row = ""
  for column, cell in cells { row.add(cell.pad_start(2 + widths[column])) }
  row
}

fn describe_unmatched(unmatched: Unmatched, rules: [Rule]) -> Text {
  reason = if unmatched.shadow is some(shadow) {
    taker = describe_class(rules[shadow.taken_by], shadow.key)
    "shadowed, as when {taker} took trace line {shadow.line}"
  } else {
    "no submission passes its filter"
  }

  rule = rules[unmatched.position]
  "{describe_rule(rule)} (rules line {rule.line}): {reason}"
}
