import ./meter { Admission }
import ./model { Row }
import ./rules

fn replayed_texts(rules_text: Str, text: Str, tick: Positive = 1) -> Replay {
  var recorded = Trace.open(text)
  run(rules.parse(rules_text), tick, edit recorded)
}

fn replayed(rules: Str, rows: Str) -> Replay {
  replayed_texts(rules, "time_ns,opcode,bytes\n" + rows)
}

// What all of a rule's classes admitted, in trace order.
fn Replay.admitted(self, position: Size) -> List<Admission> {
  @classes[position].meters.values()
    .flat_map(meter => meter.admitted)
    .sorted_by(admission => admission.charge.line)
}

fn Replay.refused(self, position: Size) -> List<Charge> {
  @classes[position].meters.values().flat_map(meter => meter.refused).sorted_by(each => each.line)
}

// The line and the wait of each submission that a rule admitted.
fn Replay.waits(self, position: Size) -> List<(Int, Int)> {
  @admitted(position).map(admission => (Int(admission.charge.line), admission.wait()))
}

test "a submission waits for its first class, though a later one has tokens" {
  replay = replayed(
    "reads rate=1 burst=1 where opcode = 'read'\nrest rate=1 burst=1 where true",
    "0,read,1\n0,read,1\n0,write,1\n",
  )
  expect replay.waits(0) == [(2, 0), (3, 1_000_000_000)]
  expect replay.waits(1) == [(4, 0)]
}

test "a refused submission isn't offered to a later class" {
  replay = replayed(
    "small rate=1 burst=512 cost=bytes where true\nrest rate=1 burst=1 where true",
    "0,read,513\n",
  )
  expect replay.refused(0) == [Charge { line: 2, arrival: 0, cost: 513 }]
  expect replay.waits(1).is_empty() and replay.unmetered.is_empty()
}

test "a submission that matches no class passes unmetered" {
  replay = replayed("reads rate=1 burst=1 where opcode = 'read'", "7,trim,9\n8,,0\n")
  expect replay.unmetered.map(each => (each.line, each.arrival, "{each.description}"))
    == [(2, 7, `opcode="trim" bytes=9`), (3, 8, "bytes=0")]
}

test "a wait past the end of the clock names its line" {
  expect replayed(
    "all rate=1 burst=1 where true",
    "9223372036854775807,read,1\n0,read,1\n",
  ) fails BadLine { line: 3, .. }
}

test "a replay agrees with the model that steps through time" (
  drawn_rules: List<model.Rule>,
  drawn_rows: List<Row>,
  drawn_tick: Positive,
) {
  tick = each(1, model.small_tick(drawn_tick))
  rules = drawn_rules.map(rule => rule.small().coarse())
  rows = drawn_rows.map(row => row.small())
  var left = List.filled_by(rows.size, at => (at + 2, rows[at]))
  replay = replayed_texts(model.rules_text(rules), model.trace_text(rows), tick)
  for i, rule in rules {
    taken = left.filter(((_, row)) => rule.accepts(row))
    left.retain(((_, row)) => not rule.accepts(row))
    affordable = taken.filter(((_, row)) => rule.price(row) <= rule.burst)
    too_large = taken.filter(((_, row)) => rule.price(row) > rule.burst)
    queues = affordable.group_by(((_, row)) => rule.suffix(row)).values()
    expect replay.waits(i)
      == queues.flat_map(queue => model.stepped_waits(rule, queue, tick)).sorted()
    expect replay.refused(i).map(charge => Int(charge.line)) == too_large.map(each => each.0)

    if taken.is_empty() {
      shadow = rows.find_where(row => rule.accepts(row)).map(at => {
        taken_by = rules.find_where(other => other.accepts(rows[at])) else panic("this one does")
        (at + 2, taken_by)
      })

      expect replay.shadows.get(i).map(each => (Int(each.line), Int(each.taken_by))) == shadow
    }
  }

  expect replay.unmetered.map(each => Int(each.line)) == left.map(each => each.0)
}

fn expect_as_modeled(rules: [model.Rule], rows: [Row], tick: Positive) {
  rules_text = model.rules_text(rules)
  trace_text = model.trace_text(rows)
  entries = model.entries(rules, rows, tick) catch late {
    expect replayed_texts(rules_text, trace_text, tick) fails BadLine { line, .. }
      and line == late.line
    return
  }

  replay = replayed_texts(rules_text, trace_text, tick)
  for i in 0..rules.size {
    expect replay.admitted(i).map(admission => (Int(admission.charge.line), Int(admission.time)))
      == entries.filter(entry => entry.rule == i).filter_map(entry => (entry.line, try entry.time))
  }
}

test "a replay agrees with the model for any numbers" (
  rules: List<model.Rule>,
  rows: List<Row>,
  drawn_tick: Positive,
) {
  for tick in [1, drawn_tick] {
    expect_as_modeled(rules, rows, tick)
    expect_as_modeled(rules.map(each => each.coarse()), rows, tick)
  }
}

// Drawn filters share the rows out, so it takes one class to make a long queue.
test "a long queue agrees with the model for any numbers" (
  rule: model.Rule,
  rows: List<Row>,
  tick: Positive,
) {
  expect_as_modeled([model.Rule { ..rule, condition: :anything, per: [] }], rows, each(1, tick))
}
