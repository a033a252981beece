import filters
import ./bucket { Tokens }

table Piece | text: Str {
  letter    | "é"
  digit     | "1"
  space     | " "
  equals    | "="
  quote     | "\""
  backtick  | "`"
  backslash | "\\"
}

fn spelled(pieces: [Piece]) -> Text { pieces.map(piece => piece.text).join("") }

// Splits a description at each space and = that's outside quotes and backticks. A text keeps its
// opening quote, which tells it from a number.
fn names_and_values(description: Str) -> List<Text> {
  var parts = List<Text>(), part = "", closer: Char? = none, is_escaped = false
  for char in description.chars {
    if is_escaped {
      part.push_char(char)
      is_escaped = false
    } else if closer is not none {
      is_escaped = char == '\\'
      if closer == char { closer = none } else if not is_escaped { part.push_char(char) }
    } else if char is ' ' | '=' {
      parts.push(replace(edit part, ""))
    } else {
      if char is '"' | '`' { closer = char }
      if char != '`' { part.push_char(char) }
    }
  }

  parts + [part]
}

test "a description reads back as the fields that it was made from" (
  bytes: Tokens,
  texts: List<(List<Piece>, List<Piece>)>,
) {
  var fields = filters.Record(), expected: List<Text> = ["bytes", "{bytes}"]
  fields["bytes"] = :int(bytes)
  for (name_pieces, text_pieces) in texts {
    name = spelled(name_pieces)
    text = spelled(text_pieces)
    if fields.has(name) { continue }
    fields[name] = :text(text)
    expected += [name, "\"{text}"]
  }

  description = describe_submission(Submission { line: 2, arrival: 0, bytes, fields })
  expect names_and_values("{description}") == expected
}
