// The line that's named when a file isn't UTF-8, on drawn files.
import server/scenarios { run_command, write_file }
import ../main { refusal, with_tool }

// Only LF ends a line, whatever else is around it.
table GoodChar    | text: Str {
  lf              | "\n"
  cr              | "\r"
  line_end        | "\u{2028}"
  quote           | "\""
  letter          | "a"
  two_bytes       | "é"
  four_bytes      | "\u{10ffff}"
  byte_order_mark | "\u{feff}"
  replacement     | "\u{fffd}"
}

type BadBytes = never_used | stray | overlong | surrogate | too_high | one_of_two | three_of_four

fn BadBytes.bytes(self) -> List<u8> {
  match self {
    :never_used => [0xff]
    :stray => [0x80]
    :overlong => [0xc0, 0x8a]
    :surrogate => [0xed, 0xa0, 0x80]
    :too_high => [0xf4, 0x90, 0x80, 0x80]
    :one_of_two => [0xc3]
    :three_of_four => [0xf0, 0x9f, 0x98]
  }
}

test "the first bad line is the one that's named, in either file or in standard input" (
  before: List<GoodChar>,
  first: BadBytes,
  after: List<(GoodChar, BadBytes?)>,
) with scenarios {
  var bytes = concat([before.map(good => good.text).join(""), first.bytes()])
  for (good, bad) in after {
    bytes.extend(good.text)
    bytes.extend(bad?.bytes() else [])
  }

  reason = "isn't UTF-8 text, first on line {before.count(good => good is :lf) + 1}"
  with_tool(() => {
    write_file("drawn", bytes)
    expect run_command("drawn trace") == refusal(2, "drawn {reason}")
    expect run_command("rules drawn") == refusal(2, "drawn {reason}")
    expect run_command("rules -", input: bytes) == refusal(2, "standard input {reason}")
  })
}
