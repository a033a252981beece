// The note about a row that spans lines, on drawn traces.
import server/scenarios { run_command, write_file }
import ../main { with_tool }

// Ways to write a cell or a heading. A line break at either end is dropped from its value.
table Wrapping | opening: Str | closing: Str {
  bare         | ""           | ""
  quoted       | "\""         | "\""
  lf_first     | "\"\n"       | "\""
  lf_last      | "\""         | "\n\""
  crlf_last    | "\""         | "\r\n\""
  cr_last      | "\""         | "\r\""
}

// What can go inside a quoted cell. Only the LF makes its row span lines.
table Filling     | text: Str {
  lf              | "\n"
  cr              | "\r"
  line_end        | "\u{2028}"
  doubled_quote   | "\"\""
  letter          | "a"
  two_bytes       | "é"
  four_bytes      | "\u{10ffff}"
  byte_order_mark | "\u{feff}"
  replacement     | "\u{fffd}"
}

// How a row is laid out. `blank_above` is a blank line, and `inside` goes in the middle of the last
// cell.
data Layout { blank_above: Bool, first: Wrapping, last: Wrapping, inside: Filling, is_crlf: Bool }

fn Layout.row(self, first: Str, middle: Str, last: Str) -> Text {
  inside = if @last is :bare { "" } else { @inside.text }
  "{@first.opening}{first}{@first.closing},{middle},{@last.opening}{last}{inside}z{@last.closing}"
}

test "there's a note if and only if the header or a row spans lines, and it names the first" (
  header: Layout,
  rows: List<Layout>,
  is_header_plain: Bool,
  has_last_ending: Bool,
) with scenarios {
  top = if is_header_plain { Layout { ..header, first: :bare, last: :bare } } else { header }
  var text = "", notes = List<Text>()
  for i, layout in [top] + rows {
    ending = if layout.is_crlf { "\r\n" } else { "\n" }
    if layout.blank_above { text.add(ending) }
    row = if i == 0 { layout.row("time_ns", "bytes", "a") } else { layout.row("0", "{i % 3}", "a") }
    if row.contains("\n") and notes.is_empty() {
      notes.push(
        "Note: a quoted cell has a line break, first in the row on trace line"
          + " {text.count("\n") + 1}. The lines that it joins count as one row."
      )
    }

    text.add(row)
    if i < rows.size or has_last_ending { text.add(ending) }
  }

  with_tool(() => {
    // By its bytes, a row is unmetered, admitted or refused.
    write_file("rules", "a rate=1 burst=1 cost=bytes where bytes > 0")
    for options in ["", "--summary"] {
      result = run_command("{options} rules -", input: text)
      below_table = result.stdout.lines()[2..]
      expect result.exit_code == 0
      expect below_table.filter(line => line.starts_with("Note:")).map(line => copy line) == notes
      expect below_table[0] == (notes.first() else "")
    }
  })
}
