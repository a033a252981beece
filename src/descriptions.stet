// Writes what the report quotes from the two files: names of rules and classes, and fields.
import printf
import ./rules { Rule }
import ./submissions { Cell, Submission, time_column }

// Text from either file mustn't be able to add a line to the report, or control the terminal. So
// it's private, and the only way to show it replaces what's unsafe to print.
pub type Description { raw: Text }

pub Description is Shown {
  fn text(self) -> Text { printf.replace_control_chars(@raw) }
}

pub fn describe_rule(rule: Rule) -> Description { Description { raw: rule.name } }

// Returns the class's name, as in `writes` or `writes[tenant="db" priority=null]`.
pub fn describe_class(rule: Rule, key: [Cell]) -> Description {
  if rule.per.is_empty() { return describe_rule(rule) }
  parts = List.filled_by(rule.per.size, i => field(rule.per[i], key[i]))
  Description { raw: "{rule.name}[{parts.join(" ")}]" }
}

// Returns the fields other than the time, as in `opcode="read" bytes=512`, without the empty ones.
pub fn describe_submission(submission: Submission) -> Description {
  var parts = List<Text>()
  for name, value in submission.fields {
    if name != time_column and value is not :null { parts.push(field(name, Cell.of(value))) }
  }

  Description { raw: parts.join(" ") }
}

// A name that has one of these goes in backticks, or it could pass for more than one field.
const punctuation = ascii_set(" =\"`")

fn field(name: Str, cell: Cell) -> Text {
  var written = ""
  if name.find_in(punctuation) is none {
    written.add(name)
  } else {
    add_quoted(edit written, name, '`')
  }

  written.push('=')
  match cell {
    :number(number) => written.add_int(number)
    :text(text) => add_quoted(edit written, text, '"')
    :empty => written.add("null")
  }

  written
}

// Writes a text or a name as a filter does, with a backslash before each `mark` and backslash.
fn add_quoted(edit written: Text, text: Str, mark: Char) {
  written.push_char(mark)
  for char in text.chars {
    if char == mark or char == '\\' { written.push('\\') }
    written.push_char(char)
  }

  written.push_char(mark)
}
