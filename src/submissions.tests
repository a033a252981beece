fn read_all(text: Str) -> List<Submission> {
  var reader = Trace.open(text), all = List<Submission>()
  while reader.next() is some(submission) { all.push(submission) }
  all
}

// Returns "LINE: MESSAGE" for a trace's first mistake.
fn mistake(text: Str) -> Text {
  _ = read_all(text) catch e { return "{e.line}: {e.message}" }
  "none"
}

test "columns are found by name, and each has its kind" {
  [submission] = read_all("tenant,bytes,sector:int,priority,time_ns\n1001,4096,88,-2,15\n")
    else panic("there's one row")
  expect submission.line == 2 and submission.arrival == 15 and submission.bytes == 4096
  expect submission.fields.get("tenant") == some(:text("1001"))
  expect submission.fields.get("sector") == some(:int(88))
  expect submission.fields.get("priority") == some(:int(-2))
}

test "spaces around a cell are dropped, and an empty cell is null" {
  submission = read_all("time_ns, bytes, opcode, priority, tenant\n1, 2, read , ,\n")[0]
  expect submission.fields.get("opcode") == some(:text("read"))
  expect submission.fields.get("priority") == some(:null)
  expect submission.fields.get("tenant") == some(:null)
}

test "line numbers count blank lines and line breaks in a cell" {
  all = read_all("\u{feff}time_ns,bytes,tenant\r\n\r\n1,0,\"a\nb\"\r\n2,0,c")
  expect all.map(submission => submission.line) == [3, 5]
}

test "a bad header is refused" {
  expect mistake("") == "1: the header has no time_ns column"
  expect mistake("time_ns,opcode\n") == "1: the header has no bytes column"
  expect mistake("time_ns,bytes,cpu,cpu:int\n") == "1: two columns are called cpu"
  expect mistake("time_ns,bytes,cpu,cpu,,\n") == "1: two columns have the same name"
  expect mistake("\u{feff}\ntime_ns, bytes, , \n") == "2: two columns have no name"
}

test "a heading that's written twice is reported before two that only come to the same name" {
  expect mistake("time_ns,bytes,,,cpu,cpu\n") == "1: two columns have the same name"
  expect mistake("time_ns,bytes,cpu,cpu:int, , \n") == "1: two columns have no name"

  // Empty headings don't count as written, so here the first clash is the one that's reported.
  expect mistake("time_ns,bytes,cpu,cpu:int,,\n") == "1: two columns are called cpu"
  expect mistake("time_ns,bytes,,,cpu,cpu:int\n") == "1: two columns have no name"
}

test "a trace with no header is refused on line 1, and one that isn't CSV before any clash" {
  expect mistake("\n\n") == "1: the header has no time_ns column"
  expect mistake("cpu,cpu,\"x") == "1: a quote isn't closed"
}

test "a row has a cell for each column, and what's in an extra one isn't read" {
  row = each("1", "1,2,3", "1,2,", "1,2,a\"b", "1,2,\"a", "\"\n1\"", "\"\n1\",2,3")
  expect mistake("time_ns,bytes\n{row}")
    == "2: a row has a different number of cells than the header"
}

test "a bad row is refused, with its line" {
  header = "time_ns,bytes\n0,0\n"
  expect mistake(header + "1.5,0") == `3: time_ns must be a 64-bit whole number, not "1.5"`
  expect mistake(header + "9223372036854775807,0") == "none"
  expect mistake(header + "0,9223372036854775808")
    == `3: bytes must be a 64-bit whole number, not "9223372036854775808"`
  expect mistake(header + "-1,0") == "3: time_ns can't be empty or negative"
  expect mistake(header + "1,") == "3: bytes can't be empty or negative"
  expect mistake(header + "1").starts_with("3: ")
  expect mistake(header + "1,2,3").starts_with("3: ")
  expect mistake(header + "\"1,2") == "3: a quote isn't closed"
  expect mistake(header + "1, \"2\"") == "3: an unquoted cell contains a quote"
}

// Every way to write no name, beside a heading that has one.
table Heading  | text: Str | is_named: Bool | is_number: Bool {
  empty        | ""        | false          | false
  spaces       | " \t"     | false          | false
  quoted       | `" "`     | false          | false
  suffix_alone | " :int"   | false          | true
  named        | "cpu"     | true           | false
  named_number | "cpu:int" | true           | true
}

test "a mistake names its column, or says that it has no name" {
  first = each(Heading.all)
  second = each(Heading.all)
  found = mistake("time_ns,{first.text},bytes,{second.text}\n0,x,0,1\n")
  not_a_number = `must be a 64-bit whole number, not "x"`
  expect found == match (first.is_named, second.is_named) {
    (true, true) if first == second => "1: two columns have the same name"
    (true, true) => "1: two columns are called cpu"
    (false, false) => "1: two columns have no name"
    _ if not first.is_number => "none"
    (true, false) => "2: cpu {not_a_number}"
    (false, true) => "2: the column with no name {not_a_number}"
  }
}

type Few = Int where 0 <= it <= 3
data Layout { blank_lines_above: Few, breaks_in_cell: Few, ends_with_crlf: Bool }

// The report names a submission by its line, and no claim says how the CSV library counts those.
test "each row gets the line on which it starts" (above_header: Few, layouts: List<Layout>) {
  var text = "\n".repeat(above_header) + "time_ns,bytes,tenant\n", lines = List<Int>()
  for layout in layouts {
    ending = if layout.ends_with_crlf { "\r\n" } else { "\n" }
    text.add(ending.repeat(layout.blank_lines_above))
    lines.push(text.count("\n") + 1)
    text.add("0,0,\"{ending.repeat(layout.breaks_in_cell)}\"{ending}")
  }

  expect read_all(text).map(submission => Int(submission.line)) == lines
}
