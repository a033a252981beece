import ./classes

fn replayed(rules: Str, rows: Str) -> Replay {
  text = "time_ns,opcode,bytes\n" + rows
  var recorded = Trace.open(text)
  run(classes.parse(rules), edit recorded)
}

// The line and the wait of each submission that a class admitted.
fn Replay.waits(self, position: Size) -> List<(Int, Int)> {
  @meters[position].admitted.map(admission => (Int(admission.charge.line), admission.wait()))
}

test "a submission waits for its first class, though a later one has tokens" {
  replay = replayed(
    "reads rate=1 burst=1 where opcode = 'read'\nrest rate=1 burst=1 where true",
    "0,read,1\n0,read,1\n0,write,1\n",
  )
  expect replay.waits(0) == [(2, 0), (3, 1_000_000_000)]
  expect replay.waits(1) == [(4, 0)]
}

test "a refused submission isn't offered to a later class" {
  replay = replayed(
    "small rate=1 burst=512 cost=bytes where true\nrest rate=1 burst=1 where true",
    "0,read,513\n",
  )
  expect replay.meters[0].refused == [Charge { line: 2, arrival: 0, cost: 513 }]
  expect replay.waits(1).is_empty() and replay.unmetered.is_empty()
}

test "a submission that matches no class passes unmetered" {
  replay = replayed("reads rate=1 burst=1 where opcode = 'read'", "7,trim,9\n8,,0\n")
  expect replay.unmetered == [
    Unmetered { line: 2, arrival: 7, description: `opcode="trim" bytes=9` },
    Unmetered { line: 3, arrival: 8, description: "bytes=0" },
  ]
}

test "a wait past the end of the clock names its line" {
  expect replayed(
    "all rate=1 burst=1 where true",
    "9223372036854775807,read,1\n0,read,1\n",
  ) fails BadLine { line: 3, .. }
}

// ## A model that steps through time a nanosecond at a time, and counts tenths of a token

type Opcode = read | write | flush
type Small = Int where 1 <= it <= 12
type Bytes = Int where 0 <= it <= 14
type Time = Int where 0 <= it <= 60
data Row { time: Time, opcode: Opcode, bytes: Bytes }

type Condition = anything | opcode_is(Opcode) | opcode_is_not(Opcode) | at_least(Bytes)
data Rule { condition: Condition, tenths_a_nanosecond: Small, burst: Small, is_by_bytes: Bool }

fn Rule.text(self, name: Str) -> Text {
  filter = match @condition {
    :anything => "true"
    :opcode_is(opcode) => "opcode = '{opcode.name}'"
    :opcode_is_not(opcode) => "opcode != '{opcode.name}'"
    :at_least(bytes) => "bytes >= {bytes}"
  }

  cost = if @is_by_bytes { "cost=bytes" } else { "" }
  "{name} rate={@tenths_a_nanosecond}00000000 burst={@burst} {cost} where {filter}\n"
}

fn Rule.accepts(self, row: Row) -> Bool {
  match @condition {
    :anything => true
    :opcode_is(opcode) => row.opcode == opcode
    :opcode_is_not(opcode) => row.opcode != opcode
    :at_least(bytes) => row.bytes >= bytes
  }
}

fn Rule.price(self, row: Row) -> Int {
  if @is_by_bytes { row.bytes } else { 1 }
}

fn model_waits(rule: Rule, queue: [(Int, Row)]) -> List<(Int, Int)> {
  var waits = List<(Int, Int)>(), now = 0, tenths = 10 * rule.burst
  for (line, row) in queue {
    while now < row.time or tenths < 10 * rule.price(row) {
      now += 1
      tenths = min(tenths + rule.tenths_a_nanosecond, 10 * rule.burst)
    }

    tenths -= 10 * rule.price(row)
    waits.push((line, now - row.time))
  }

  waits
}

test "a replay agrees with the model" (rules: List<Rule>, rows: List<Row>) {
  var rules_text = "", rows_text = "", left = List<(Int, Row)>()
  for i, rule in rules { rules_text.add(rule.text("c{i}")) }
  for i, row in rows {
    rows_text.add("{row.time},{row.opcode.name},{row.bytes}\n")
    left.push((i + 2, row))
  }

  replay = replayed(rules_text, rows_text)
  for i, rule in rules {
    taken = left.filter(((_, row)) => rule.accepts(row))
    left.retain(((_, row)) => not rule.accepts(row))
    affordable = taken.filter(((_, row)) => rule.price(row) <= rule.burst)
    too_large = taken.filter(((_, row)) => rule.price(row) > rule.burst)
    expect replay.waits(i) == model_waits(rule, affordable)
    expect replay.meters[i].refused.map(charge => Int(charge.line)) == too_large.map(each => each.0)

    if taken.is_empty() {
      shadow = rows.find_where(row => rule.accepts(row)).map(at => Shadow {
        line: at + 2,
        taken_by: rules.find_where(other => other.accepts(rows[at])) else panic("this one does"),
      })

      expect replay.shadows.get(i) == shadow
    }
  }

  expect replay.unmetered.map(each => Int(each.line)) == left.map(each => each.0)
}
