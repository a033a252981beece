// Reads a trace, which is CSV with a header and a row for each submission.
import csv
import filters
import ./bucket { Nanoseconds, Tokens }
import ./input { BadLine }

pub const time_column = "time_ns"
const bytes_column = "bytes"
const number_columns: List<Text> = [time_column, bytes_column, "priority"]

// Any other column holds text, unless its name in the header ends with this.
const number_suffix = ":int"

pub type Kind = number | text

// The kind of each column, by name, in the header's order.
pub type Columns = Map<Text, Kind>

// `fields` has a value for every column, including the time and the bytes.
pub data Submission { line: Size, arrival: Nanoseconds, bytes: Tokens, fields: filters.Record }

// A field's value, as a class's key and the report use it. A submission keeps its fields as
// `filters.Value`s for the filter library, but those can't be a Map's key.
pub type Cell = empty | number(Int) | text(Text)

// The value must be one of a submission's fields.
pub fn Cell.of(value: filters.Value) -> Cell {
  match value {
    :int(number) => :number(number)
    :text(text) => :text(text)
    :null => :empty
    else => panic("a cell is a number, a text or empty")
  }
}

// The submission's cell in each of these columns, which its trace must have.
pub fn Submission.cells(self, names: [Text]) -> List<Cell> {
  claim result == @cells_in(names)

  names.map(name => Cell.of(@fields.get(name) else panic("the column was checked")))
}

pub spec fn Submission.cells_in(self, names: [Text]) -> [Cell] {
  names.map(name => match @fields.get(name) {
    some(:int(number)) => Cell.number(number)
    some(:text(text)) => Cell.text(text)
    else => Cell.empty
  })
}

// Two rows of a trace have the same cells in some of its columns if and only if they're equal in
// each.
pub proof fn cells_tell_rows_apart(
  columns: Columns,
  names: [Text],
  a: Submission,
  a_row: [List<u8>],
  b: Submission,
  b_row: [List<u8>],
) {
  require a.is_row(columns, a_row) and b.is_row(columns, b_row)
  require every name in names { columns.has(name) }

  claim (a.cells_in(names) == b.cells_in(names))
    == every name in names { a.fields.get(name) == b.fields.get(name) }
}

// `first_spanning_row` is the line on which the first row that spans lines begins, of those that
// have been read. The header counts as a row.
pub type Trace {
  reader: csv.Reader,
  pub readonly columns: Columns,
  pub readonly first_spanning_row: Size?,
}
  claim @reader.separator_byte() == ',' and not @reader.is_exact()

// The cells of each row of a trace's text, after its header.
pub spec fn rows_of(text: [u8]) -> [List<List<u8>>] {
  table = csv.table_of(csv.without_bom(text, true), ',')
  table[min(1, table.size)..]
}

// Whether a trace's header or any of its rows spans lines.
pub spec fn any_row_spans_lines(text: [u8]) -> Bool {
  any row in csv.table_of(csv.without_bom(text, true), ',') { spans_lines(row) }
}

// A row spans lines if one of its cells has an LF.
pub spec fn spans_lines(row: [List<u8>]) -> Bool {
  any cell in row { cell.has('\n') }
}

// The cells of each row that hasn't been read yet.
pub spec fn Trace.rows_left(self) -> [List<List<u8>>] { csv.table_of(@reader.remaining(), ',') }

// Whether the submission has this row's cells as its fields, and those give its time and its size.
// This spells out the two names, so that a slip in the code's constants can't be proved.
pub spec fn Submission.is_row(self, columns: Columns, row: [List<u8>]) -> Bool {
  columns.size <= row.size
    and @fields.get("time_ns") is some(:int(arrival))
    and arrival == @arrival
    and @fields.get("bytes") is some(:int(bytes))
    and bytes == @bytes
    and every i, column in columns.entry_list() {
      @fields.get(column.key) is some(value) and is_cell(value, column.value, row[i].trim())
    }
}

spec fn is_cell(value: filters.Value, kind: Kind, cell: [u8]) -> Bool {
  if cell.is_empty() { return value is :null }
  match kind {
    :number => value is :int(number) and parsed_int(cell) == number
    :text => value is :text(text) and text == cell
  }
}

pub fn Trace.open(text: Str) -> Trace {
  claim if succeeds { result.rows_left() == rows_of(text) }
  claim if succeeds {
    any_row_spans_lines(text)
      == (result.first_spanning_row is not none or any row in rows_of(text) { spans_lines(row) })
  }

  // `csv.named_reader` would refuse a repeated heading without saying whether it has a name.
  var reader = csv.reader(text, ',')
  _ = reader.next() catch e { fail bad_csv(e.kind, e.line) }
  columns = parse_header(reader.row, reader.line)
  reader.max_cells = columns.size
  first_spanning_row = if cells_span_lines(reader.row) { some(reader.line) } else { none }
  Trace { reader, columns, first_spanning_row }
}

fn parse_header(headings: [Text], line: Size) -> Columns {
  var columns = Columns()
  for heading in headings {
    (name, kind) = parse_heading(heading)
    if columns.has(name) {
      fail BadLine { line, message: clash_message(headings, name) }
    }

    columns[name] = kind
  }

  for name in [time_column, bytes_column] {
    if not columns.has(name) {
      fail BadLine { line, message: "the header has no {name} column" }
    }
  }

  columns
}

fn parse_heading(untrimmed: Str) -> (Str, Kind) {
  heading = untrimmed.trim()
  if heading.strip_suffix(number_suffix) is some(name) { return (name, :number) }
  (heading, if number_columns.has(heading) { :number } else { :text })
}

// `first_clash` is the first name that two of the headings come to. A heading that's written twice,
// letter for letter, is reported ahead of that.
fn clash_message(headings: [Text], first_clash: Str) -> Text {
  var seen = Set<Text>(), is_unnamed = first_clash.is_empty()
  for heading in headings {
    if seen.has(heading) and not heading.is_empty() {
      if not parse_heading(heading).0.is_empty() { return "two columns have the same name" }
      is_unnamed = true
    }

    seen.add(heading)
  }

  if is_unnamed { "two columns have no name" } else { "two columns are called {first_clash}" }
}

// Pass the cells before they're trimmed, since that drops a line break at either end.
fn cells_span_lines(cells: [Text]) -> Bool { cells.any(cell => cell.has('\n')) }

// Returns none at the end of the trace.
pub fn Trace.next(edit self) -> Submission? {
  claim identical(@columns, old @columns)
  claim if succeeds { (result is none) == (old self).rows_left().is_empty() }
  claim if succeeds and result is some(submission) {
    submission.is_row(@columns, (old self).rows_left()[0])
      and @rows_left() == (old self).rows_left()[1..]
      and submission.line == @reader.line
  }

  claim if succeeds {
    @first_spanning_row
      == if result is some(submission) and spans_lines((old self).rows_left()[0]) {
        some(old @first_spanning_row else submission.line)
      } else {
        old @first_spanning_row
      }
  }

  has_row = @reader.next() catch e { fail bad_csv(e.kind, e.line) }
  if not has_row { return none }

  line = @reader.line
  if @reader.row.size < @columns.size { fail bad_csv(:wrong_cell_count, line) }
  if @first_spanning_row is none and cells_span_lines(@reader.row) { @first_spanning_row = line }

  var fields = filters.Record(), position = 0
  fields.reserve(@columns.size)
  for name, kind in @columns {
    invariant position + _rest.size() == @columns.size
    invariant every i, column in @columns.entry_list()[..position] {
      fields.get(column.key) is some(value)
        and is_cell(value, column.value, @reader.row[i].bytes.trim())
    }

    cell = @reader.row[position].trim()
    position += 1
    fields[name] = parse_cell(cell, kind) else fail bad_number(name, cell, line)
  }

  arrival = required_amount(fields, time_column, line)
  bytes = required_amount(fields, bytes_column, line)
  Submission { line, arrival, bytes, fields }
}

fn parse_cell(cell: Str, kind: Kind) -> filters.Value? {
  if cell.is_empty() { return :null }
  match kind {
    :number => :int(try cell.to_int())
    :text => :text(cell)
  }
}

fn required_amount(fields: filters.Record, name: Str, line: Size) -> Int {
  claim if succeeds { result >= 0 }

  if fields.get(name) is some(:int(amount)) and amount >= 0 { return amount }
  fail BadLine { line, message: "{name} can't be empty or negative" }
}

fn bad_number(name: Str, cell: Str, line: Size) -> BadLine {
  column = if name.is_empty() { "the column with no name" } else { name }
  BadLine { line, message: "{column} must be a 64-bit whole number, not \"{cell}\"" }
}

// The only limit on a row's cells is the number of columns, so too many is just the wrong number.
fn bad_csv(kind: csv.ErrorKind, line: Size) -> BadLine {
  reported: csv.ErrorKind = if kind is :too_many_cells { :wrong_cell_count } else { kind }
  BadLine { line, message: "{reported.message()}" }
}
