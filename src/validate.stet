// Checks the rules against a trace's columns, before any submission is tried.
import filters { Comparison, Filter, Name, Operand }
import ./input { BadLine }
import ./rules { Rule }
import ./submissions { Columns, Kind }

// Whether an empty text is anywhere in the filter.
pub spec fn has_empty_text(filter: Filter) -> Bool {
  match filter {
    :all_of(parts) | :any_of(parts) | :none_of(parts) => any part in parts { has_empty_text(part) }
    :compare(left, _, right) => left is :value(:text("")) or right is :value(:text(""))
    :one_of(operand, values) => operand is :value(:text(""))
      or any value in values { value is :text("") }
    :is_null(operand) => operand is :value(:text(""))
    :exists(_, inner) => has_empty_text(inner)
  }
}

// Whether an `=`, `!=`, `in` or `not in` anywhere in the filter has a text that begins or ends with
// a space or a tab, on either side.
pub spec fn equates_padded_text(filter: Filter) -> Bool {
  match filter {
    :all_of(parts) | :any_of(parts) | :none_of(parts) => any part in parts {
      equates_padded_text(part)
    }
    :compare(left, comparison, right) =>
      comparison is :equal and (is_padded_text(left) or is_padded_text(right))
    :one_of(operand, values) => is_padded_text(operand)
      or any value in values { is_padded_text(:value(value)) }
    :is_null(operand) => is_padded_text(operand)
    :exists(_, inner) => equates_padded_text(inner)
  }
}

spec fn is_padded_text(operand: Operand) -> Bool {
  operand is :value(:text(text))
    and text.size > 0
    and (text[0] is ' ' | '\t' or text[text.size - 1] is ' ' | '\t')
}

// Fails if a rule names a column that the trace lacks, or its filter compares a number with a text,
// has an empty text or tests for equality with a padded one. This looks at every part of every
// rule, so a mistake is found even if no submission would reach it.
pub fn check(rules: [Rule], columns: Columns) {
  claim if succeeds {
    every rule in rules, name in rule.per { columns.has(name) }
  }

  claim if succeeds {
    every rule in rules { not has_empty_text(rule.matcher.filter) }
  }

  claim if succeeds {
    every rule in rules { not equates_padded_text(rule.matcher.filter) }
  }

  for rule in rules {
    if rule.per.first_where(name => not columns.has(name)) is some(missing) {
      fail BadLine { line: rule.line, message: "in per=, the trace has no {missing} column" }
    }

    check_filter(rule.matcher.filter, columns, rule.line)
    if rule.matcher.filter.paths() is none {
      fail BadLine { line: rule.line, message: "the filter is nested too deeply" }
    }
  }
}

// Checks the comparisons from left to right. Within one, a wrong column or kind is reported first,
// then an empty text, and then a padded one. `filters.parse` limits how deep this recursion can go.
fn check_filter(filter: Filter, columns: Columns, line: Size) {
  claim if succeeds { not has_empty_text(filter) }
  claim if succeeds { not equates_padded_text(filter) }

  match filter {
    :all_of(parts) | :any_of(parts) | :none_of(parts) => for part in parts {
      check_filter(part, columns, line)
    }
    :compare(left, comparison, right) => check_kinds(left, comparison, right, columns, line)
    :one_of(operand, items) => {
      _ = kind_of(operand, columns, line)
      for item in items { check_kinds(operand, :equal, :value(item), columns, line) }
    }
    :is_null(operand) => _ = kind_of(operand, columns, line)
    :exists(name, _) => fail BadLine {
      line,
      message: "{shown(name)} has no parts. Put a column's name in backticks if it has a dot",
    }
  }

  if has_own_text(filter, text => text.is_empty()) {
    fail BadLine { line, message: "no cell is an empty text. Match an empty cell with = null" }
  }

  // This is only for an equality, since `starts_with "web "` can find `web server`.
  is_equality = filter is :compare(_, :equal, _) | :one_of(_, _) | :is_null(_)
  if is_equality and has_own_text(filter, is_padded) {
    fail BadLine { line, message: "no cell begins or ends with a space. Take it out of the text" }
  }
}

// Whether the filter is a single comparison that has such a text, on either side.
fn has_own_text(filter: Filter, is_wanted: fn(Str) -> Bool) -> Bool {
  match filter {
    :compare(:value(:text(text)), _, _) if is_wanted(text) => true
    :compare(_, _, :value(:text(text))) if is_wanted(text) => true
    :one_of(:value(:text(text)), _) | :is_null(:value(:text(text))) if is_wanted(text) => true
    :one_of(_, items) => items.any(item => item is :text(text) and is_wanted(text))
    else => false
  }
}

const padding = ascii_set(" \t")

fn is_padded(text: Str) -> Bool { text.trim_chars(padding).size < text.size }

fn check_kinds(
  left: Operand,
  comparison: Comparison,
  right: Operand,
  columns: Columns,
  line: Size,
) {
  left_kind = kind_of(left, columns, line)
  right_kind = kind_of(right, columns, line)
  if left_kind != right_kind {
    fail BadLine {
      line,
      message: "can't compare {describe(left, left_kind)} with {describe(right, right_kind)}",
    }
  }

  if comparison is :contains | :starts_with | :like and left_kind is :number {
    fail BadLine { line, message: "{comparison.name} needs text, not {describe(left, left_kind)}" }
  }
}

fn kind_of(operand: Operand, columns: Columns, line: Size) -> Kind {
  match operand {
    :field(name) if name.levels_up > 0 => fail BadLine { line, message: "a name can't have a ^" }
    :field(name) => columns.get(name.text) else fail BadLine {
      line,
      message: "the trace has no {shown(name)} column. If that's a text, put it in quotes",
    }
    :value(:int(_) | :float(_) | :decimal(_)) => :number
    :value(:text(_)) => :text
    :value(:null | :bool(_) | :date(_) | :time(_)) => fail BadLine {
      line,
      message: "a column has to be compared with a number or a text",
    }
  }
}

fn describe(operand: Operand, kind: Kind) -> Text {
  if operand is :field(name) { "the {kind.name} column {shown(name)}" } else { "a {kind.name}" }
}

fn shown(name: Name) -> Str {
  if name.text.is_empty() { "``" } else { name.text }
}
