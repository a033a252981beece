// Writes cells with their columns' names, for the report.
import ./submissions { Cell, Submission, time_column }

// Returns the cells with their columns' names, as in `tenant="db" priority=null`.
pub fn describe_cells(names: [Text], cells: [Cell]) -> Text {
  List.filled_by(names.size, i => field(names[i], cells[i])).join(" ")
}

// Returns the fields other than the time, as in `opcode="read" bytes=512`, without the empty ones.
pub fn describe(submission: Submission) -> Text {
  var parts = List<Text>()
  for name, value in submission.fields {
    if name != time_column and value is not :null { parts.push(field(name, Cell.of(value))) }
  }

  parts.join(" ")
}

// A name that has one of these goes in backticks, or it could pass for more than one field.
const punctuation = ascii_set(" =\"`")

fn field(name: Str, cell: Cell) -> Text {
  var written = ""
  if name.find_in(punctuation) is none {
    written.add(name)
  } else {
    add_quoted(edit written, name, '`')
  }

  written.push('=')
  match cell {
    :number(number) => written.add_int(number)
    :text(text) => add_quoted(edit written, text, '"')
    :empty => written.add("null")
  }

  written
}

// Writes a text or a name as a filter does, with a backslash before each `mark` and backslash.
fn add_quoted(edit written: Text, text: Str, mark: Char) {
  written.push_char(mark)
  for char in text.chars {
    if char == mark or char == '\\' { written.push('\\') }
    written.push_char(char)
  }

  written.push_char(mark)
}
