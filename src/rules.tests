// Returns "LINE: MESSAGE" for a rules file's first mistake.
fn mistake(text: Str) -> Text {
  _ = parse(text) catch e { return "{e.line}: {e.message}" }
  "none"
}

test "rules keep their order and their lines" {
  all = parse(
    "\u{feff}# limits\r\n\r\n  z rate=5 burst=2 where true\r\n"
      + "a\tcost=bytes  burst=7 rate=9\twhere tenant = 'where # rate=1'"
  )
  expect all.map(rule => (rule.line, rule.name, rule.limit, rule.cost))
    == [(3, "z", Limit { rate: 5, burst: 2 }, :ops), (4, "a", Limit { rate: 9, burst: 7 }, :bytes)]
  expect all[1].matcher.filter == filters.compare("tenant", :equal, :text("where # rate=1"))
}

test "a file may have no rules" { expect parse("# nothing yet\n").is_empty() }

test "any rate and burst read back" (rate: Positive, burst: Positive, cost: Cost) {
  rule = parse("a rate={rate} burst={burst} cost={cost.name} where true")[0]
  expect rule.limit == Limit { rate, burst } and rule.cost == cost
}

test "a bad rule is refused, with its line" {
  expect mistake("\nrate=1 burst=1 where true") == "2: a rule begins with its class's name"
  expect mistake("a burst=1 where true") == "1: rate=N is missing"
  expect mistake("a rate=1 where true") == "1: burst=N is missing"
  expect mistake("a rate=1 rate=2 burst=1 where true") == "1: rate is given twice"
  expect mistake("a rate=1 burst=1 cost=sectors where true") == "1: cost must be ops or bytes"
  expect mistake("a rate=1 burst=1") == "1: a rule ends with `where` and a filter"
  expect mistake("a rate=1 burst=1 bytes=1")
    == "1: expected rate=N, burst=N, cost=…, per=… or `where`, not \"bytes=1\""
  expect mistake("a rate=1 burst=1 where bytes =")
    == "1: in the filter, expected a name or a value at byte 7"
  expect mistake("a rate=1 burst=1 where").starts_with("1: in the filter, the filter is blank")
  expect mistake("a rate=1 burst=1 where true\na rate=2 burst=2 where false")
    == "2: line 1 already has a class called a"
}

test "per= goes anywhere among the settings, and keeps its columns' order" {
  settings = each(
    "per=tenant,a=b,cpu rate=1 burst=1",
    "rate=1 per=tenant,a=b,cpu burst=1",
    "rate=1 burst=1 cost=ops per=tenant,a=b,cpu",
  )
  expect parse("a {settings} where true")[0].per == ["tenant", "a=b", "cpu"]
  expect parse("a rate=1 burst=1 where true")[0].per.is_empty()
}

test "per= is given once, with no empty or repeated name" {
  expect mistake("\na per=x rate=1 burst=1 per=y where true") == "2: per is given twice"
  expect mistake("a rate=1 burst=1 per={each("", ",", "x,", ",x", "x,,y")} where true")
    == "1: a column's name is missing in per="
  expect mistake("a rate=1 burst=1 per=x,y,x where true") == "1: per= has x twice"
  expect mistake("a rate=1 burst=1 per=x,X where true") == "none"
}

test "a rate or a burst is a positive whole number" {
  bad = each("0", "-1", "1.5", "4k", "", "9223372036854775808")
  reason = "must be a whole number from 1 to 2^63 - 1, not \"{bad}\""
  expect mistake("a rate={bad} burst=1 where true") == "1: rate {reason}"
  expect mistake("a rate=1 burst={bad} where true") == "1: burst {reason}"
}

test "a bare CR doesn't hide the rules after a comment" {
  expect mistake("# limits\ra rate=1 burst=1 where true\r")
    == "1: a line has to end with LF or CR LF"
  expect mistake("a rate=1 burst=1 where false\n# the rest\rb rate=1 burst=1 where true\n")
    == "2: a line has to end with LF or CR LF"
}

// All that Unicode counts as ending a line, and so all that an editor might show that way.
table Ending   | text: Str {
  lf           | "\n"
  crlf         | "\r\n"
  cr           | "\r"
  vertical_tab | "\u{b}"
  form_feed    | "\u{c}"
  next_line    | "\u{85}"
  line_end     | "\u{2028}"
  paragraph    | "\u{2029}"
}

type Content = blank | comment | rule

test "every rule that's written is read, or else the file is refused" (
  lines: List<(Content, Ending)>,
) {
  var text = "", written = List<Text>()
  for i, (content, ending) in lines {
    text.add(match content {
      :blank => ""
      :comment => "# c{i} rate=1 burst=1 where true"
      :rule => "c{i} rate=1 burst=1 where true"
    })

    text.add(ending.text)
    if content is :rule { written.push("c{i}") }
  }

  all = parse(text) catch _ {
    expect lines.any(((_, ending)) => ending is not :lf | :crlf)
    return
  }

  expect all.map(rule => rule.name) == written
}

// These come from Unicode's lists of ranges, where the code asks about one character at a time.
fn invisible_codes() -> Set<Int> {
  var codes = Set<Int>()
  for property in ["Cc", "Zs", "Default_Ignorable_Code_Point"] {
    ranges = unicode.property_ranges(property) else panic("Unicode has this property")
    for range in ranges.chunks(2) {
      for code in range[0]..=range[1] { codes.add(code) }
    }
  }

  codes
}

test "every invisible character is named, wherever it is in a name and whatever else is wrong" {
  for code in invisible_codes() {
    char = Char.of(u32(code)) else panic("none is a surrogate")

    // These end a name or a line.
    if char is ' ' | '\t'..='\r' | '\u{85}' { continue }
    for line in ["{char}#a rate=1 burst=1 where true", "a=b{char}\u{200b} rate=0", "{char}"] {
      expect mistake("\n{line}")
        == "2: a rule's name has the invisible character U+{code.hex(4).upper_ascii()}"
    }

    expect mistake("#{char} a comment") == "none"
  }
}

test "every other character can be in a name" {
  invisible = invisible_codes()
  var name = ""
  for code in 0..=0x10ffff {
    if Char.of(u32(code)) is some(char)
        and not invisible.has(code)
        and char is not '=' | '\u{2028}' | '\u{2029}' {
      name.push_char(char)
    }
  }

  expect parse("{name} rate=1 burst=1 where true")[0].name == name
}

test "a wrong line ending comes before an invisible character" {
  expect mistake(each("\u{200e}a\rb rate=1 burst=1 where true", "a\u{85} rate=1"))
    == "1: a line has to end with LF or CR LF"
}

test "only a byte-order mark that begins the file is skipped" {
  line = each("a rate=1 burst=1 where true", "#a rate=1 burst=1 where true")
  expect mistake("\u{feff}{line}") == "none"
  expect mistake("{each("\u{feff}", " ")}\u{feff}{line}")
    == "1: a rule's name has the invisible character U+FEFF"
}
