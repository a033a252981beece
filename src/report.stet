// Writes a finished replay as text for a terminal.
import printf
import unicode
import ./rules { Rule }
import ./meter { Admission, Meter }
import ./replay { Replay, Unmatched }

// A summary leaves out the lines about single submissions.
pub type Detail = summary | full

// Passes the report to `print` a line at a time, since it may have millions of them.
pub fn write<E>(replay: Replay, detail: Detail, print: fn(Str) fails E) {
  for line in class_table(replay).lines() { print(line) }
  for i, rule in replay.rules {
    charge = replay.meters[i].first_out_of_order() else continue
    print(
      "Note: time goes backward in {safe(rule.name)}, first on trace line {charge.line}."
        + " Its submissions still leave in trace order."
    )
  }

  if detail is :full {
    for i, rule in replay.rules { write_class(rule, replay.meters[i], print) }
  }

  print("")
  print("Submissions that passed unmetered: {replay.unmetered.size}")
  if detail is :full {
    for each in replay.unmetered {
      print("  line {each.line}, at {each.arrival} ns: {safe(each.description)}")
    }
  }

  unmatched = replay.never_matched()
  print("")
  print("Rules that never matched: {unmatched.size}")
  for rule in unmatched { print("  {describe_unmatched(rule, replay.rules)}") }
}

fn class_table(replay: Replay) -> Text {
  var rows: List<List<Text>> = [["class", "admitted", "refused", "worst_wait_ns", "worst_line"]]
  for i, rule in replay.rules {
    meter = replay.meters[i]
    worst = meter.worst()
    rows.push([
      rule.name,
      "{meter.admitted.size}",
      "{meter.refused.size}",
      worst.map(admission => "{admission.wait()}") else "-",
      worst.map(admission => "{admission.charge.line}") else "-",
    ])
  }

  unicode.format_table(rows, [:left, :right, :right, :right, :right])
}

fn write_class<E>(rule: Rule, meter: Meter, print: fn(Str) fails E) {
  if not meter.admitted.is_empty() {
    print("")
    print("Admitted by {safe(rule.name)}:")
    write_waits(meter.admitted, print)
  }

  if not meter.refused.is_empty() {
    print("")
    print("Refused by {safe(rule.name)}, as larger than its burst of {rule.limit.burst}:")
    for charge in meter.refused {
      print("  line {charge.line}, at {charge.arrival} ns: bytes={charge.cost}")
    }
  }
}

const wait_headings: List<Text> = ["line", "arrival_ns", "admitted_ns", "wait_ns"]

fn wait_cells(admission: Admission) -> [Int; 4] {
  [admission.charge.line, admission.charge.arrival, admission.time, admission.wait()]
}

// This pads the cells itself, since `unicode.format_table` would need them all in memory at once.
fn write_waits<E>(admitted: [Admission], print: fn(Str) fails E) {
  var largest = [0; 4]
  for admission in admitted {
    for column, cell in wait_cells(admission) { largest[column] = max(largest[column], cell) }
  }

  widths = List.filled_by(4, column => max(wait_headings[column].size, "{largest[column]}".size))
  print(padded_row(wait_headings, widths))
  for admission in admitted {
    print(padded_row(wait_cells(admission).map(cell => "{cell}"), widths))
  }
}

fn padded_row(cells: [Text], widths: [Int]) -> Text {
  var row = ""
  for column, cell in cells { row.add(cell.pad_start(2 + widths[column])) }
  row
}

fn describe_unmatched(unmatched: Unmatched, rules: [Rule]) -> Text {
  reason = if unmatched.shadow is some(shadow) {
    "shadowed, as when {rules[shadow.taken_by].name} took trace line {shadow.line}"
  } else {
    "no submission passes its filter"
  }

  rule = rules[unmatched.position]
  safe("{rule.name} (rules line {rule.line}): {reason}")
}

// Text from either file mustn't be able to add a line to the report, or control the terminal.
fn safe(text: Str) -> Text { printf.replace_control_chars(text) }
