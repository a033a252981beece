// Tries a filter on a row, in a time that doesn't depend on the length of its lists. The filter
// library would go through a list item by item, so this keeps each one as a set.
import filters { Filter, Record, Value }

// A filter as it was parsed, with a plan for trying it if it has a list.
pub type Matcher { pub readonly filter: Filter, plan: Box<Plan>? }
  claim if @plan is some(plan) { is_plan_for(plan, @filter) } else { not has_list(@filter) }

// A part with no list in it is `plain`, and is left to the library.
type Plan =
  | all_of(List<Plan>)
  | any_of(List<Plan>)
  | none_of(List<Plan>)
  | listed(column: Text, Members)
  | constant(Bool)
  | plain(Filter)

// The items of a list that a cell could be equal to.
data Members { numbers: Set<Int>, texts: Set<Text> }

// What it means for a row to pass a filter. This goes through each list item by item, and
// `Matcher.passes` is proved to give the same answer.
pub spec fn passes_by_definition(filter: Filter, fields: Record) -> Bool {
  match filter {
    _ if not has_list(filter) => filter.matches(fields) == some(true)
    :all_of(parts) => every part in parts { passes_by_definition(part, fields) }
    :any_of(parts) => any part in parts { passes_by_definition(part, fields) }
    :none_of(parts) => not any part in parts { passes_by_definition(part, fields) }
    :one_of(:field(name), items) => fields.get(name.text) is some(cell) and is_listed(cell, items)
    :one_of(:value(_), _) => filter.matches(Record()) == some(true)
    else => filter.matches(fields) == some(true)
  }
}

spec fn is_listed(cell: Value, items: [Value]) -> Bool {
  any item in items {
    match (cell, item) {
      (:int(a), :int(b)) => a == b
      (:int(a), :decimal(b)) => b.int() == some(a)
      (:text(a), :text(b)) => a == b
      else => false
    }
  }
}

spec fn is_plan_for(plan: Plan, filter: Filter) -> Bool {
  match (plan, filter) {
    (:plain(same), _) => not has_list(filter) and identical(same, filter)
    _ if not has_list(filter) => false
    (:all_of(plans), :all_of(parts))
      | (:any_of(plans), :any_of(parts))
      | (:none_of(plans), :none_of(parts)) => are_plans_for(plans, parts)
    (:listed(column, members), :one_of(:field(name), items)) => column == name.text
      and every cell: Value { members.has(cell) == is_listed(cell, items) }
    (:constant(answer), :one_of(:value(_), _)) => answer == (filter.matches(Record()) == some(true))
    else => false
  }
}

spec fn are_plans_for(plans: [Plan], parts: [Filter]) -> Bool {
  plans.size == parts.size and every i, plan in plans { is_plan_for(plan, parts[i]) }
}

pub fn Matcher.new(take filter: Filter) -> Matcher {
  claim identical(result.filter, filter)

  plan = if has_list(filter) { some(Box.of(plan_for(filter))) } else { none }
  Matcher { filter, plan }
}

// `filters.parse` limits how deep this recursion can go.
fn plan_for(filter: Filter) -> Plan {
  claim is_plan_for(result, filter)

  match filter {
    _ if not has_list(filter) => :plain(filter)
    :all_of(parts) => :all_of(parts.map(plan_for))
    :any_of(parts) => :any_of(parts.map(plan_for))
    :none_of(parts) => :none_of(parts.map(plan_for))
    :one_of(:field(name), items) => :listed(name.text, Members.of(items))

    // As in `"a" in ("a", "b")`, whose answer is the same for every row. If it has no answer,
    // `validate.check` will refuse it.
    else => :constant(filter.matches(Record()) == some(true))
  }
}

fn has_list(filter: Filter) -> Bool {
  match filter {
    :all_of(parts) | :any_of(parts) | :none_of(parts) => parts.any(has_list)
    :one_of(_, _) => true
    :compare(_, _, _) | :is_null(_) | :exists(_, _) => false
  }
}

fn Members.of(items: [Value]) -> Members {
  claim every cell: Value { result.has(cell) == is_listed(cell, items) }

  var numbers = Set<Int>(), texts = Set<Text>()
  for item in items {
    match item {
      :int(number) => numbers.add(number)
      :decimal(decimal) => if decimal.int() is some(number) { numbers.add(number) }
      :text(text) => texts.add(text)
      else => {}
    }
  }

  Members { numbers, texts }
}

fn Members.has(self, cell: Value) -> Bool {
  match cell {
    :int(number) => @numbers.has(number)
    :text(text) => @texts.has(text)
    else => false
  }
}

// The filter must have been checked against the row's columns.
pub fn Matcher.passes(self, fields: Record) -> Bool {
  claim result == passes_by_definition(@filter, fields)

  if @plan is some(plan) { plan.passes(fields) } else { ask_library(@filter, fields) }
}

fn Plan.passes(self, fields: Record) -> Bool {
  claim every filter: Filter {
    if is_plan_for(self, filter) { result == passes_by_definition(filter, fields) }
  }

  match self {
    :all_of(plans) => not any_gives(false, plans, fields)
    :any_of(plans) => any_gives(true, plans, fields)
    :none_of(plans) => not any_gives(true, plans, fields)
    :listed(column, members) => members.has(fields.get(column) else panic("the column was checked"))
    :constant(answer) => answer
    :plain(filter) => ask_library(filter, fields)
  }
}

// Whether any of the plans gives this answer for the row.
fn any_gives(answer: Bool, plans: [Plan], fields: Record) -> Bool {
  claim every parts: List<Filter> {
    if are_plans_for(plans, parts) {
      result == any part in parts { passes_by_definition(part, fields) == answer }
    }
  }

  for plan in plans {
    if plan.passes(fields) == answer { return true }
  }

  false
}

fn ask_library(filter: Filter, fields: Record) -> Bool {
  filter.matches(fields) else panic("the filter was checked against the trace's columns")
}
