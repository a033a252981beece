// Rules and rows for tests to draw, and what README.md says that they mean. This mustn't call the
// program's code or the filter library, or one mistake could be in both.

// ## Rows

// There are few of these, so that a filter often names a value that a row has. As texts, 10 would
// come before 9, and as floats, the last two would be equal.
table Number | value: Int {
  negative   | -1
  zero       | 0
  nine       | 9
  ten        | 10
  huge       | 1 << 53
  above_huge | (1 << 53) + 1
}

table Word   | text: Str {
  read       | "read"
  upper_read | "READ"
  readahead  | "readahead"
  head       | "head"
  digits     | "10"
  with_comma | "a, b"
}

type Amount = Int where it >= 0

// A none is an empty cell.
pub data Row {
  time: Amount,
  opcode: Word?,
  bytes: Amount,
  priority: Number?,
  tenant: Word?,
  sector: Number?,
}

type NumberColumn = time_ns | bytes | priority | sector
type TextColumn = opcode | tenant

fn Row.number(self, column: NumberColumn) -> Int? {
  match column {
    :time_ns => @time
    :bytes => @bytes
    :priority => @priority?.value
    :sector => @sector?.value
  }
}

fn Row.word(self, column: TextColumn) -> Word? {
  match column {
    :opcode => @opcode
    :tenant => @tenant
  }
}

fn number_cell(number: Number?) -> Text { number.map(each => " {each.value}") else " " }
fn word_cell(word: Word?) -> Text { word.map(each => "\"{each.text}\"") else "" }

// The first row is on line 2.
pub fn trace_text(rows: [Row]) -> Text {
  var text = "opcode,time_ns,priority,bytes,sector:int,tenant\n"
  for row in rows {
    text.add("{word_cell(row.opcode)},{row.time},{number_cell(row.priority)},{row.bytes},")
    text.add("{number_cell(row.sector)},{word_cell(row.tenant)}\n")
  }

  text
}

// ## Filters

table Order | symbol: Str {
  equal     | "="
  unequal   | "!="
  less      | "<"
  at_most   | "<="
  greater   | ">"
  at_least  | ">="
}

// An empty cell fails every comparison, and so it passes `!=`, which is `not =`.
fn is_in_order<T: Ordered + Equal>(cell: T?, order: Order, value: T) -> Bool {
  if cell is not some(filled) { return order is :unequal }
  match order {
    :equal => filled == value
    :unequal => filled != value
    :less => filled < value
    :at_most => filled <= value
    :greater => filled > value
    :at_least => filled >= value
  }
}

// What comes after a number in a list. With a half, it's equal to no cell.
table Spelling | suffix: Str {
  plain        | ""
  point        | ".0"
  exponent     | "e0"
  half         | ".5"
}

fn list_text(column: Str, is_negated: Bool, items: [Text]) -> Text {
  "{column} {if is_negated { "not in" } else { "in" }} ({items.join(", ")})"
}

pub type Condition =
  | anything
  | number(NumberColumn, Order, Number)
  | word(TextColumn, Order, Word)
  | number_in(NumberColumn, is_negated: Bool, List<(Number, Spelling)>)
  | word_in(TextColumn, is_negated: Bool, List<Word>)
  | no_number(NumberColumn)
  | no_word(TextColumn)
  | contains(TextColumn, Word)
  | starts_with(TextColumn, Word)
  | ends_with(TextColumn, Word)
  | negated(Condition)
  | both(Condition, Condition)
  | either(Condition, Condition)

fn Condition.text(self) -> Text {
  match self {
    :anything => "true"
    :number(column, order, number) => "{column.name} {order.symbol} {number.value}"
    :word(column, order, word) => "{column.name} {order.symbol} '{word.text}'"
    :number_in(column, is_negated, items) => {
      written = items.map(((number, spelling)) => "{number.value}{spelling.suffix}")
      list_text(column.name, is_negated, written)
    }
    :word_in(column, is_negated, items) => {
      written = List.filled_by(items.size, i => {
        if i % 2 == 0 { "'{items[i].text}'" } else { "\"{items[i].text}\"" }
      })

      list_text(column.name, is_negated, written)
    }
    :no_number(column) => "{column.name} = null"
    :no_word(column) => "{column.name} = null"
    :contains(column, word) => "{column.name} contains '{word.text}'"
    :starts_with(column, word) => "{column.name} starts_with '{word.text}'"
    :ends_with(column, word) => "{column.name} like '%{word.text}'"
    :negated(inner) => "not {inner.text()}"
    :both(a, b) => "({a.text()} and {b.text()})"
    :either(a, b) => "({a.text()} or {b.text()})"
  }
}

fn Word.lower(self) -> Text { @text.lower_ascii() }

fn Condition.accepts(self, row: Row) -> Bool {
  match self {
    :anything => true
    :number(column, order, number) => is_in_order(row.number(column), order, number.value)
    :word(column, order, word) => is_in_order(row.word(column)?.text, order, word.text)
    :number_in(column, is_negated, items) => is_negated != items.any(((number, spelling)) => {
      spelling is not :half and row.number(column) == number.value
    })
    :word_in(column, is_negated, items) => is_negated != items.any(word => row.word(column) == word)
    :no_number(column) => row.number(column) is none
    :no_word(column) => row.word(column) is none
    :contains(column, word) => row.word(column)?.lower().contains(word.lower()) else false
    :starts_with(column, word) => row.word(column)?.lower().starts_with(word.lower()) else false
    :ends_with(column, word) => row.word(column)?.lower().ends_with(word.lower()) else false
    :negated(inner) => not inner.accepts(row)
    :both(a, b) => a.accepts(row) and b.accepts(row)
    :either(a, b) => a.accepts(row) or b.accepts(row)
  }
}

// ## Rules

type Positive = Int where it >= 1
type Column = number(NumberColumn) | word(TextColumn)

// A column that's drawn twice in `per` counts once.
pub data Rule {
  condition: Condition,
  rate: Positive,
  burst: Positive,
  is_by_bytes: Bool,
  per: List<Column>,
}

fn Column.label(self) -> Text {
  match self {
    :number(column) => column.name
    :word(column) => column.name
  }
}

fn Rule.columns(self) -> List<Column> { Set.of(@per).keys() }

// What comes after the rule's name in the name of this row's class.
pub fn Rule.suffix(self, row: Row) -> Text {
  if @per.is_empty() { return "" }
  cells = @columns().map(column => {
    value = match column {
      :number(name) => row.number(name).map(number => "{number}")
      :word(name) => row.word(name).map(word => "\"{word.text}\"")
    }

    "{column.label()}={value else "null"}"
  })

  "[{cells.join(" ")}]"
}

// Drawn rules mostly split the rows into classes of one. This one has long queues.
pub fn Rule.coarse(self) -> Rule { Rule { ..self, per: copy @per.first_items(@per.size % 3) } }

pub fn Rule.accepts(self, row: Row) -> Bool { @condition.accepts(row) }

pub fn Rule.price(self, row: Row) -> Int {
  if @is_by_bytes { row.bytes } else { 1 }
}

// The rules are called c0, c1 and so on.
pub fn rules_text(rules: [Rule]) -> Text {
  var text = ""
  for i, rule in rules {
    cost = if rule.is_by_bytes { "cost=bytes" } else { "" }
    text.add("c{i} rate={rule.rate} burst={rule.burst} {cost}")
    if not rule.per.is_empty() {
      text.add(" per={rule.columns().map(column => column.label()).join(",")}")
    }

    text.add(" where {rule.condition.text()}\n")
  }

  text
}

// ## A model for small numbers, which steps through time a nanosecond at a time

const tenth_a_nanosecond = 100_000_000

pub fn Row.small(self) -> Row { Row { ..self, time: @time % 61, bytes: @bytes % 15 } }

pub fn small_tick(tick: Positive) -> Positive { 1 + tick % 25 }

pub fn Rule.small(self) -> Rule {
  Rule { ..self, rate: (1 + @rate % 12) * tenth_a_nanosecond, burst: 1 + @burst % 12 }
}

// Returns the line and the wait of each submission in the queue, which has to be small, as does the
// rule and the tick. It counts tenths of a token.
pub fn stepped_waits(rule: Rule, queue: [(Int, Row)], tick: Int) -> List<(Int, Int)> {
  var waits = List<(Int, Int)>(), now = 0, tenths = 10 * rule.burst
  for (line, row) in queue {
    while now < row.time or tenths < 10 * rule.price(row) or (now > row.time and now % tick != 0) {
      now += 1
      tenths = min(tenths + rule.rate / tenth_a_nanosecond, 10 * rule.burst)
    }

    tenths -= 10 * rule.price(row)
    waits.push((line, now - row.time))
  }

  waits
}

// ## A model for any numbers, which has no bucket

// A submission with its line. Its time is when it left, or for one that wasn't admitted, none.
pub data Entry { line: Int, row: Row, rule: Size?, class: Text?, time: Int? }

// The submission on this line would be admitted after the last nanosecond that an Int can count.
pub data PastTheClock { line: Int }

// What becomes of each row, in trace order.
pub fn entries(rules: [Rule], rows: [Row], tick: Int) -> List<Entry> {
  var all = List<Entry>()
  for at, row in rows {
    rule = rules.find_where(each => each.accepts(row))
    class = rule.map(i => "c{i}{rules[i].suffix(row)}")
    var entry = Entry { line: at + 2, row, rule, class, time: none }
    if rule is some(i) and rules[i].price(row) <= rules[i].burst {
      ahead = all.filter(other => other.class == class and other.time is not none)
      entry.time = leaving_time(rules[i], ahead, row, tick) else fail PastTheClock { line: at + 2 }
    }

    all.push(entry)
  }

  all
}

// Its arrival, or else the first tick that's allowed. Once a time is allowed, so is every later
// one, so this searches the ticks by halves.
fn leaving_time(rule: Rule, ahead: [Entry], row: Row, tick: Int) -> Int? {
  if is_allowed(rule, ahead, row, row.time) { return row.time }
  var low = 0, high = Int.max_value() / tick
  if not is_allowed(rule, ahead, row, high * tick) { return none }
  while low < high {
    middle = low + (high - low) / 2
    if is_allowed(rule, ahead, row, middle * tick) { high = middle } else { low = middle + 1 }
  }

  low * tick
}

// Whether the row could leave at `time`: it has arrived, it overtakes nobody, and no stretch of
// time that ends then has more than the burst plus the refill.
fn is_allowed(rule: Rule, ahead: [Entry], row: Row, time: Int) -> Bool {
  var tokens = i128(rule.price(row))
  for entry in reverse ahead {
    left = entry.time else panic("those ahead were admitted")
    tokens += rule.price(entry.row)
    if time < left or (tokens - rule.burst) * 1_000_000_000 > i128(rule.rate) * (time - left) {
      return false
    }
  }

  time >= row.time
}

// ## The report

// The report's lines, with one space between words.
pub fn report(rules: [Rule], all: [Entry], is_summary: Bool, top: Int?) -> List<Text> {
  var totals: List<Text> = ["class admitted refused worst_wait_ns worst_line"]
  var notes = List<Text>(), details = List<Text>(), unmatched = List<Text>()
  for i, rule in rules {
    taken = all.filter(entry => entry.rule == i)
    totals.push(table_row("c{i}", taken))
    names = in_table_order(taken)
    if not rule.per.is_empty() { totals += class_rows(names, taken, top else names.size) }
    for class in names {
      own = taken.filter(entry => entry.class == class)
      admitted = own.filter(entry => entry.time is not none)
      notes += backward_note(class, admitted)
      details += class_details(class, rule, admitted, own.filter(entry => entry.time is none))
    }

    if taken.is_empty() {
      unmatched.push("c{i} (rules line {i + 1}): {why_unmatched(rule, all)}")
    }
  }

  unmetered = all.filter(entry => entry.class is none)
  var lines = totals + notes
  if not is_summary { lines += details }
  lines += ["", "Submissions that passed unmetered: {unmetered.size}"]
  if not is_summary {
    lines += unmetered.map(entry => entry.listed(entry.row.fields()))
  }

  lines + ["", "Rules that never matched: {unmatched.size}"] + unmatched
}

// The entries are in trace order.
fn table_row(name: Str, entries: [Entry]) -> Text {
  admitted = entries.filter(entry => entry.time is not none)
  worst = admitted.first_where(entry => admitted.all(other => other.wait() <= entry.wait()))
  worst_cells = worst.map(entry => "{entry.wait()} {entry.line}") else "- -"
  "{name} {admitted.size} {entries.size - admitted.size} {worst_cells}"
}

fn class_rows(names: [Text], taken: [Entry], top: Int) -> List<Text> {
  kept = names.first_items(top)
  rows = kept.map(name => table_row(name, taken.filter(entry => entry.class == name)))
  others = taken.filter(entry => not kept.any(name => entry.class == name))
  if others.is_empty() { rows } else { rows + [table_row("({names.size - top} more)", others)] }
}

// A class comes up at its longest wait, or after all waits if it has none. Of the classes that come
// up together, the one with the highest submission in the trace is first.
fn in_table_order(taken: [Entry]) -> List<Text> {
  waits = taken.filter(entry => entry.time is not none).map(entry => entry.wait())
  var names = List<Text>()
  for wait in waits.sorted().reversed() {
    waited = taken.filter(entry => entry.time is not none and entry.wait() == wait)
    for name in taken.filter_map(entry => entry.class) {
      if waited.any(entry => entry.class == name) { names.push_unique(name) }
    }
  }

  for name in taken.filter_map(entry => entry.class) { names.push_unique(name) }
  names
}

fn Entry.wait(self) -> Int { (@time else panic("it was admitted")) - @row.time }

fn Entry.listed(self, fields: Str) -> Text { "line {@line}, at {@row.time} ns: {fields}" }

fn Row.fields(self) -> Text {
  var text = ""
  if @opcode is some(word) { text.add("opcode=\"{word.text}\" ") }
  if @priority is some(number) { text.add("priority={number.value} ") }
  text.add("bytes={@bytes}")
  if @sector is some(number) { text.add(" sector={number.value}") }
  if @tenant is some(word) { text.add(" tenant=\"{word.text}\"") }
  text
}

fn backward_note(class: Str, admitted: [Entry]) -> List<Text> {
  early = admitted.first_where(entry => {
    admitted.any(other => other.line < entry.line and other.row.time > entry.row.time)
  }) else return []

  [
    "Note: time goes backward in {class}, first on trace line {early.line}."
      + " Its submissions still leave in trace order.",
  ]
}

fn class_details(class: Str, rule: Rule, admitted: [Entry], refused: [Entry]) -> List<Text> {
  var lines = List<Text>()
  if not admitted.is_empty() {
    lines += ["", "Admitted by {class}:", "line arrival_ns admitted_ns wait_ns"]
    for entry in admitted {
      lines.push("{entry.line} {entry.row.time} {entry.row.time + entry.wait()} {entry.wait()}")
    }
  }

  if not refused.is_empty() {
    lines += ["", "Refused by {class}, as larger than its burst of {rule.burst}:"]
    lines += refused.map(entry => entry.listed("bytes={entry.row.bytes}"))
  }

  lines
}

fn why_unmatched(rule: Rule, all: [Entry]) -> Text {
  lost =
    all.first_where(entry => rule.accepts(entry.row)) else return "no submission passes its filter"
  taker = lost.class else panic("it passes a filter")
  "shadowed, as when {taker} took trace line {lost.line}"
}
