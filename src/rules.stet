// Reads the rules file, which has a line for each rule:
//
//   NAME rate=N burst=N [cost=ops|bytes] [per=COLUMN,…] where FILTER
import filters
import scan
import unicode
import ./bucket { Limit, Positive }
import ./input { BadLine }
import ./matcher { Matcher }

// Whether a token pays for a whole submission, or for one of its bytes.
pub type Cost = ops | bytes

// `line` is the rule's line in its file. The rule stands for a class for each combination of values
// in the columns of `per`, and so for just one class if that's empty.
pub data Rule {
  line: Size,
  name: Text,
  limit: Limit,
  cost: Cost,
  per: List<Text>,
  matcher: Matcher,
}

const spaces = ascii_set(" \t")
const setting_names: List<Text> = ["rate", "burst", "cost", "per"]

// An editor may start a new line at one of these, so a comment that has one could hide a rule.
const other_line_endings: List<Text> = ["\r", "\u{b}", "\u{c}", "\u{85}", "\u{2028}", "\u{2029}"]

// Whether the name has no character that Unicode calls a control, a space separator or
// default-ignorable.
pub spec fn is_all_visible(name: Str) -> Bool {
  every char in name.char_list() {
    unicode.category(char) is not :control | :space_separator
      and not unicode.is_default_ignorable(char)
  }
}

// Returns the rules in the file's order.
pub fn parse(text: Str) -> List<Rule> {
  claim if succeeds {
    every rule in result { is_all_visible(rule.name) }
  }

  var rules = List<Rule>(), lines_by_name = Map<Text, Size>()

  // `lines` drops a byte-order mark that begins the file.
  for index, untrimmed in text.lines() {
    line = index + 1
    written = untrimmed.trim()
    if other_line_endings.any(ending => written.contains(ending)) {
      fail BadLine { line, message: "a line has to end with LF or CR LF" }
    }

    if written.is_empty() or written.starts_with("#") { continue }

    rule = parse_rule(written, line)
    if lines_by_name.get(rule.name) is some(earlier) {
      fail BadLine { line, message: "line {earlier} already has a class called {rule.name}" }
    }

    lines_by_name[rule.name] = line
    rules.push(rule)
  }

  rules
}

fn parse_rule(written: Str, line: Size) -> Rule {
  var scanner = scan.new(written)
  name = next_word(edit scanner)
  check_name(name, line)
  settings = parse_settings(edit scanner, line)
  rate = positive_setting(settings, "rate", line)
  burst = positive_setting(settings, "burst", line)
  cost = Cost.from_name(settings.get("cost") else "ops")
    else fail BadLine { line, message: "cost must be ops or bytes" }
  per = per_setting(settings, line)
  filter = filters.parse(written[scanner.offset()..].trim()) catch e {
    fail BadLine { line, message: "in the filter, {e.public_message()}" }
  }

  Rule { line, name, limit: Limit { rate, burst }, cost, per, matcher: Matcher.new(filter) }
}

fn check_name(name: Str, line: Size) {
  claim if succeeds { is_all_visible(name) }

  if name.char_list().first_where(is_invisible) is some(char) {
    code = Int(char).hex(4).upper_ascii()
    fail BadLine { line, message: "a rule's name has the invisible character U+{code}" }
  }

  if name.contains("=") {
    fail BadLine { line, message: "a rule begins with its class's name" }
  }
}

fn is_invisible(char: Char) -> Bool {
  unicode.category(char) is :control | :space_separator or unicode.is_default_ignorable(char)
}

// Reads each NAME=VALUE, and the `where` after them.
fn parse_settings(edit scanner: scan.Scanner, line: Size) -> Map<Text, Text> {
  var settings = Map<Text, Text>()
  loop {
    word = next_word(edit scanner)
    if word == "where" { return settings }
    if word.is_empty() {
      fail BadLine { line, message: "a rule ends with `where` and a filter" }
    }

    (name, value) = word.cut('=')
    if value is some(given) and setting_names.has(name) {
      if settings.has(name) { fail BadLine { line, message: "{name} is given twice" } }
      settings[name] = given
    } else {
      fail BadLine {
        line,
        message: "expected rate=N, burst=N, cost=…, per=… or `where`, not \"{word}\"",
      }
    }
  }
}

fn next_word(edit scanner: scan.Scanner) -> Text {
  scanner.skip_while(spaces)
  scanner.eat_until_one_of(spaces)
}

fn positive_setting(settings: Map<Text, Text>, name: Str, line: Size) -> Positive {
  text = settings.get(name) else fail BadLine { line, message: "{name}=N is missing" }
  if text.to_int() is some(number) and number >= 1 { return number }
  fail BadLine { line, message: "{name} must be a whole number from 1 to 2^63 - 1, not \"{text}\"" }
}

fn per_setting(settings: Map<Text, Text>, line: Size) -> List<Text> {
  text = settings.get("per") else return []
  var names = Set<Text>()
  for name in text.split(',') {
    if name.is_empty() {
      fail BadLine { line, message: "a column's name is missing in per=" }
    }

    if names.has(name) { fail BadLine { line, message: "per= has {name} twice" } }
    names.add(name)
  }

  names.keys()
}
