// Writes a finished replay as text for a terminal. Text from either file comes as a `Description`,
// which is safe to print.
import unicode
import ./bucket { Positive }
import ./classes { Classes }
import ./descriptions { Description, describe_class, describe_rule }
import ./meter { Admission, Meter }
import ./replay { Replay, Unmatched }
import ./rules { Rule }
import ./submissions { Cell }
import ./totals { Ranked, Totals }

// What a report is about. `first_spanning_row` is the line on which the trace's first row that
// spans lines begins.
pub data Findings { replay: Replay, first_spanning_row: Size? }

// A summary leaves out the lines about single submissions.
pub type Detail = summary | full

// A rule with its classes, which `ranked` puts in the table's order.
data Group { rule: read Rule, classes: read Classes, ranked: List<Ranked> }

data Class { rule: read Rule, key: [Cell], meter: read Meter }

fn Group.new(rule: Rule, classes: Classes) -> Group {
  Group { rule, classes, ranked: totals.rank(classes) }
}

fn Group.class(self, ranked: Ranked) -> Class {
  Class {
    rule: @rule,
    key: @classes.meters.key_at(ranked.position),
    meter: @classes.meters.value_at(ranked.position),
  }
}

fn Class.name(self) -> Description { describe_class(@rule, @key) }

// Passes the report to `print` a line at a time, since it may have millions of them. The table
// has at most `top` classes under each rule.
pub fn write<E>(findings: Findings, detail: Detail, top: Positive?, print: fn(Str) fails E) {
  replay = findings.replay
  groups = List.filled_by(replay.rules.size, i => Group.new(replay.rules[i], replay.classes[i]))
  for line in class_table(groups, top).lines() { print(line) }
  write_spanning_note(findings.first_spanning_row, print)
  for_each_class(groups, class => write_backward_note(class, print))
  if detail is :full { for_each_class(groups, class => write_lists(class, print)) }

  print("")
  print("Submissions that passed unmetered: {replay.unmetered.size}")
  if detail is :full {
    for each in replay.unmetered {
      print("  line {each.line}, at {each.arrival} ns: {each.description}")
    }
  }

  unmatched = replay.never_matched()
  print("")
  print("Rules that never matched: {unmatched.size}")
  for rule in unmatched { print("  {describe_unmatched(rule, replay.rules)}") }
}

// Visits the classes in the table's order, including any that it folds.
fn for_each_class<E>(groups: [Group], visit: fn(Class) fails E) {
  for group in groups {
    for ranked in group.ranked { visit(group.class(ranked)) }
  }
}

fn class_table(groups: [Group], top: Positive?) -> Text {
  var cells: List<List<Text>> = [["class", "admitted", "refused", "worst_wait_ns", "worst_line"]]
  for group in groups {
    rows = totals.rows(group.ranked, top)
    cells.push(table_row(describe_rule(group.rule).text(), rows.rule))
    if group.rule.per.is_empty() { continue }

    for kept in rows.kept {
      cells.push(table_row("  {group.class(kept).name()}", kept.totals))
    }

    if rows.folded is some(rest) { cells.push(table_row("  ({rest.count} more)", rest.totals)) }
  }

  unicode.format_table(cells, [:left, :right, :right, :right, :right])
}

fn table_row(take name: Text, numbers: Totals) -> List<Text> {
  [
    name,
    "{numbers.admitted}",
    "{numbers.refused}",
    numbers.worst.map(admission => "{admission.wait()}") else "-",
    numbers.worst.map(admission => "{admission.charge.line}") else "-",
  ]
}

fn write_spanning_note<E>(first_spanning_row: Size?, print: fn(Str) fails E) {
  line = first_spanning_row else return
  print(
    "Note: a quoted cell has a line break, first in the row on trace line {line}."
      + " The lines that it joins count as one row."
  )
}

fn write_backward_note<E>(class: Class, print: fn(Str) fails E) {
  charge = class.meter.first_out_of_order() else return
  print(
    "Note: time goes backward in {class.name()}, first on trace line {charge.line}."
      + " Its submissions still leave in trace order."
  )
}

fn write_lists<E>(class: Class, print: fn(Str) fails E) {
  name = class.name()
  meter = class.meter
  if not meter.admitted.is_empty() {
    print("")
    print("Admitted by {name}:")
    write_waits(meter.admitted, print)
  }

  if not meter.refused.is_empty() {
    print("")
    print("Refused by {name}, as larger than its burst of {class.rule.limit.burst}:")
    for charge in meter.refused {
      print("  line {charge.line}, at {charge.arrival} ns: bytes={charge.cost}")
    }
  }
}

const wait_headings: List<Text> = ["line", "arrival_ns", "admitted_ns", "wait_ns"]

fn wait_cells(admission: Admission) -> [Int; 4] {
  [admission.charge.line, admission.charge.arrival, admission.time, admission.wait()]
}

// This pads the cells itself, since `unicode.format_table` would need them all in memory at once.
fn write_waits<E>(admitted: [Admission], print: fn(Str) fails E) {
  var largest = [0; 4]
  for admission in admitted {
    for column, cell in wait_cells(admission) { largest[column] = max(largest[column], cell) }
  }

  widths = List.filled_by(4, column => max(wait_headings[column].size, "{largest[column]}".size))
  print(padded_row(wait_headings, widths))
  for admission in admitted {
    print(padded_row(wait_cells(admission).map(cell => "{cell}"), widths))
  }
}

fn padded_row(cells: [Text], widths: [Int]) -> Text {
  var row = ""
  for column, cell in cells { row.add(cell.pad_start(2 + widths[column])) }
  row
}

fn describe_unmatched(unmatched: Unmatched, rules: [Rule]) -> Text {
  reason = if unmatched.shadow is some(shadow) {
    taker = describe_class(rules[shadow.taken_by], shadow.key)
    "shadowed, as when {taker} took trace line {shadow.line}"
  } else {
    "no submission passes its filter"
  }

  rule = rules[unmatched.position]
  "{describe_rule(rule)} (rules line {rule.line}): {reason}"
}
