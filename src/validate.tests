import ./classify { passes }
import ./rules
import ./submissions { Submission, Trace }

const header = "time_ns,opcode,bytes,priority,tenant\n"

// Returns a rule for each filter, once they've been checked.
pub fn rules_for(filter_texts: [Str], columns: Str = header) -> List<Rule> {
  var text = ""
  for i, filter in filter_texts { text.add("c{i} rate=1 burst=1 where {filter}\n") }
  all = rules.parse(text)
  check(all, Trace.open(columns).columns)
  all
}

pub fn submission_of(row: Str) -> Submission {
  text = header + row
  var reader = Trace.open(text)
  reader.next() else panic("there's one row")
}

fn mistake(filter: Str, columns: Str = header) -> Text {
  _ = rules_for(["true", filter], columns) catch e { return "{e.line}: {e.message}" }
  "none"
}

test "a filter that doesn't fit the trace is refused, even where it would never be tried" {
  expect mistake("true or opcode = read")
    == "2: the trace has no read column. If that's a text, put it in quotes"
  expect mistake("size = null").starts_with("2: the trace has no size column")
  expect mistake("size in ()").starts_with("2: the trace has no size column")
  expect mistake("tenant = 7") == "2: can't compare the text column tenant with a number"
  expect mistake("not bytes in (1, '4k')") == "2: can't compare the number column bytes with a text"
  expect mistake("bytes contains 4") == "2: contains needs text, not the number column bytes"
  expect mistake("priority") == "2: a column has to be compared with a number or a text"
  expect mistake("^bytes = 1") == "2: a name can't have a ^"
  expect mistake("tenant.name = 'a'").starts_with("2: tenant has no parts")
}

test "an empty text is refused, even where it's compared with no cell" {
  expect mistake(each("'' = null", "'' not in ()", "'' = 'a'"))
    == "2: no cell is an empty text. Match an empty cell with = null"
}

test "another mistake in a comparison comes before its empty text" {
  expect mistake("bytes = ''") == "2: can't compare the number column bytes with a text"
  expect mistake("'' = size").starts_with("2: the trace has no size column")
  expect mistake("tenant in ('', 7)") == "2: can't compare the text column tenant with a number"
  expect mistake("'' in ('a', 7)") == "2: can't compare a text with a number"
}

test "any other mistake in a comparison comes before a space at the end of its text" {
  expect mistake("bytes = '1 '") == "2: can't compare the number column bytes with a text"
  expect mistake("' a' != size").starts_with("2: the trace has no size column")
  expect mistake("tenant in (' a', 7)") == "2: can't compare the text column tenant with a number"
  expect mistake(each("tenant in (' a', '')", "' a' = ''", "' a' not in ('')"))
    == "2: no cell is an empty text. Match an empty cell with = null"
}

const operands: List<Text> = [
  "bytes", "priority", "tenant", "size", "tenant.name", "^bytes", "1", "1.5", "1e400", "'a'",
  "null", "true", "2027-01-07",
]

const comparisons: List<Text> = ["=", "!=", "<", ">=", "contains", "starts_with", "not like"]

test "any comparison that's accepted has an answer for every row" {
  rows = [submission_of("0,read,1,1,a"), submission_of("0,,0,,")]
  var filter_texts = List<Text>(), accepted = 0
  for left in operands {
    for right in operands {
      filter_texts.push("{left} in (2, {right})")
      for comparison in comparisons { filter_texts.push("{left} {comparison} {right}") }
    }
  }

  for filter in filter_texts {
    all = rules_for([filter]) catch _ { continue }
    accepted += 1
    for row in rows {
      expect all[0].matcher.filter.matches(row.fields) == passes(all[0], row)
    }
  }

  expect accepted > 100
}

test "a message has two backticks for the column with no name, wherever it would name another" {
  // The trace lacks the column, or it holds text, or it holds numbers.
  named = each("time_ns,bytes,tenant", "time_ns,bytes,tenant,zz", "time_ns,bytes,tenant,zz:int")
  var filter_texts: List<Text> = ["zz", "zz = null", "zz.any()", "zz in ()"]
  for column in ["zz", "zz.id", "^zz"] {
    for other in operands + ["zz"] {
      filter_texts.push("{column} in ({other})")
      for comparison in comparisons {
        filter_texts += ["{column} {comparison} {other}", "{other} {comparison} {column}"]
      }
    }
  }

  for filter in filter_texts {
    expected = mistake(filter, named).replace("zz", "``")
    expect mistake(filter.replace("zz", "``"), named.replace("zz", "")) == expected
  }
}

test "a filter of any depth is either refused or has an answer" {
  depth = each(1, 10, 20, 30, 31, 32, 33, 50, 64, 65, 100, 10_000)
  opening = each("not (bytes = 1 and ", "(bytes = 2 or bytes = 1 and not ")
  all = rules_for([opening.repeat(depth) + "bytes = 1" + ")".repeat(depth)]) catch e {
    expect depth > 10 and e.message.contains("deep")
    return
  }

  expect passes(all[0], submission_of("0,read,1,1,a")) == (depth % 2 == 0)
}

// Each of these is a text, as a filter writes it.
table Term      | text: Str {
  column        | "tenant"
  word          | "'a'"
  space         | "' '"
  space_first   | "' a'"
  space_last    | `"a "`
  tab_first     | "'\ta'"
  tab_last      | "'a\t'"
  space_inside  | "'a \tb'"
  no_break      | "'a\u{a0}'"
  double_quotes | `'""'`
  single_quotes | `"''"`
  escaped_quote | `"\""`
  empty         | `""`
  empty_single  | "''"
}

table Operator | symbol: Str {
  equal        | "="
  unequal      | "!="
  less         | "<"
  at_most      | "<="
  greater      | ">"
  at_least     | ">="
  contains     | "contains"
  starts_with  | "starts_with"
  like         | "like"
  not_like     | "not like"
}

type Written =
  | constant(Bool)
  | compared(Term, Operator, Term)
  | null_test(Term, is_negated: Bool)
  | listed(Term, is_negated: Bool, List<Term>)
  | negated(Written)
  | both(Written, Written)
  | either(Written, Written)

fn Written.text(self) -> Text {
  match self {
    :constant(value) => "{value}"
    :compared(left, operator, right) => "{left.text} {operator.symbol} {right.text}"
    :null_test(term, is_negated) => "{term.text} {if is_negated { "!=" } else { "=" }} null"
    :listed(term, is_negated, items) => {
      values = items.filter(item => item is not :column).map(item => item.text).join(", ")
      "{term.text} {if is_negated { "not in" } else { "in" }} ({values})"
    }
    :negated(inner) => "not {inner.text()}"
    :both(a, b) => "({a.text()} and {b.text()})"
    :either(a, b) => "({a.text()} or {b.text()})"
  }
}

// The message for the first comparison that has a mistake.
fn Written.mistake(self) -> Text? {
  match self {
    :constant(_) => none
    :compared(left, operator, right) => mistake_in([left, right], operator is :equal | :unequal)
    :null_test(term, _) => mistake_in([term], true)
    :listed(term, _, items) => mistake_in([term] + items, true)
    :negated(inner) => inner.mistake()
    :both(a, b) | :either(a, b) => a.mistake() else b.mistake()
  }
}

fn mistake_in(terms: [Term], is_equality: Bool) -> Text? {
  if terms.any(term => term is :empty | :empty_single) {
    return "2: no cell is an empty text. Match an empty cell with = null"
  }

  is_padded =
    terms.any(term => term is :space | :space_first | :space_last | :tab_first | :tab_last)
  if is_equality and is_padded {
    return "2: no cell begins or ends with a space. Take it out of the text"
  }

  none
}

// The claims begin at the filter as it was parsed, and this begins at what was written.
test "a filter on texts is refused if and only if one is empty, or is padded in an equality" (
  written: Written,
) {
  expect mistake(written.text()) == (written.mistake() else "none")
}
