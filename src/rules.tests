// Returns "LINE: MESSAGE" for a rules file's first mistake.
fn mistake(text: Str) -> Text {
  _ = parse(text) catch e { return "{e.line}: {e.message}" }
  "none"
}

test "rules keep their order and their lines" {
  all = parse(
    "\u{feff}# limits\r\n\r\n  z rate=5 burst=2 where true\r\n"
      + "a\tcost=bytes  burst=7 rate=9\twhere tenant = 'where # rate=1'"
  )
  expect all.map(rule => (rule.line, rule.name, rule.limit, rule.cost))
    == [(3, "z", Limit { rate: 5, burst: 2 }, :ops), (4, "a", Limit { rate: 9, burst: 7 }, :bytes)]
  expect all[1].filter == filters.compare("tenant", :equal, :text("where # rate=1"))
}

test "a file may have no rules" { expect parse("# nothing yet\n").is_empty() }

test "any rate and burst read back" (rate: Positive, burst: Positive, cost: Cost) {
  rule = parse("a rate={rate} burst={burst} cost={cost.name} where true")[0]
  expect rule.limit == Limit { rate, burst } and rule.cost == cost
}

test "a bad rule is refused, with its line" {
  expect mistake("\nrate=1 burst=1 where true") == "2: a rule begins with its class's name"
  expect mistake("a burst=1 where true") == "1: rate=N is missing"
  expect mistake("a rate=1 where true") == "1: burst=N is missing"
  expect mistake("a rate=1 rate=2 burst=1 where true") == "1: rate is given twice"
  expect mistake("a rate=1 burst=1 cost=sectors where true") == "1: cost must be ops or bytes"
  expect mistake("a rate=1 burst=1") == "1: a rule ends with `where` and a filter"
  expect mistake("a rate=1 burst=1 bytes=1")
    == "1: expected rate=N, burst=N, cost=…, per=… or `where`, not \"bytes=1\""
  expect mistake("a rate=1 burst=1 where bytes =")
    == "1: in the filter, expected a name or a value at byte 7"
  expect mistake("a rate=1 burst=1 where").starts_with("1: in the filter, the filter is blank")
  expect mistake("a rate=1 burst=1 where true\na rate=2 burst=2 where false")
    == "2: line 1 already has a class called a"
}

test "per= goes anywhere among the settings, and keeps its columns' order" {
  settings = each(
    "per=tenant,a=b,cpu rate=1 burst=1",
    "rate=1 per=tenant,a=b,cpu burst=1",
    "rate=1 burst=1 cost=ops per=tenant,a=b,cpu",
  )
  expect parse("a {settings} where true")[0].per == ["tenant", "a=b", "cpu"]
  expect parse("a rate=1 burst=1 where true")[0].per.is_empty()
}

test "per= is given once, with no empty or repeated name" {
  expect mistake("\na per=x rate=1 burst=1 per=y where true") == "2: per is given twice"
  expect mistake("a rate=1 burst=1 per={each("", ",", "x,", ",x", "x,,y")} where true")
    == "1: a column's name is missing in per="
  expect mistake("a rate=1 burst=1 per=x,y,x where true") == "1: per= has x twice"
  expect mistake("a rate=1 burst=1 per=x,X where true") == "none"
}

test "a rate or a burst is a positive whole number" {
  bad = each("0", "-1", "1.5", "4k", "", "9223372036854775808")
  reason = "must be a whole number from 1 to 2^63 - 1, not \"{bad}\""
  expect mistake("a rate={bad} burst=1 where true") == "1: rate {reason}"
  expect mistake("a rate=1 burst={bad} where true") == "1: burst {reason}"
}

test "a bare CR doesn't hide the rules after a comment" {
  expect mistake("# limits\ra rate=1 burst=1 where true\r")
    == "1: a line has to end with LF or CR LF"
  expect mistake("a rate=1 burst=1 where false\n# the rest\rb rate=1 burst=1 where true\n")
    == "2: a line has to end with LF or CR LF"
}

// All that Unicode counts as ending a line, and so all that an editor might show that way.
table Ending   | text: Str {
  lf           | "\n"
  crlf         | "\r\n"
  cr           | "\r"
  vertical_tab | "\u{b}"
  form_feed    | "\u{c}"
  next_line    | "\u{85}"
  line_end     | "\u{2028}"
  paragraph    | "\u{2029}"
}

type Content = blank | comment | rule

test "every rule that's written is read, or else the file is refused" (
  lines: List<(Content, Ending)>,
) {
  var text = "", written = List<Text>()
  for i, (content, ending) in lines {
    text.add(match content {
      :blank => ""
      :comment => "# c{i} rate=1 burst=1 where true"
      :rule => "c{i} rate=1 burst=1 where true"
    })

    text.add(ending.text)
    if content is :rule { written.push("c{i}") }
  }

  all = parse(text) catch _ {
    expect lines.any(((_, ending)) => ending is not :lf | :crlf)
    return
  }

  expect all.map(rule => rule.name) == written
}
