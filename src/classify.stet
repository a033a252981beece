// Decides which rule a submission belongs to.
import ./matcher
import ./rules { Rule }
import ./submissions { Submission }

// The rules must have passed `validate.check` for this submission's trace.
pub fn first_match(rules: [Rule], submission: Submission) -> Size? {
  claim is_first_match(rules, submission, result)
  claim result == rule_of(rules, submission)

  for position, rule in rules {
    if passes(rule, submission) { return position }
  }

  none
}

pub fn passes(rule: Rule, submission: Submission) -> Bool { rule.matcher.passes(submission.fields) }

// What claims mean by passing a rule's filter. `passes` is the quick way to the same answer.
pub spec fn passes_by_definition(rule: Rule, submission: Submission) -> Bool {
  matcher.passes_by_definition(rule.matcher.filter, submission.fields)
}

// Whether the rule at `chosen` is the first whose filter the submission passes. If `chosen` is
// none, whether it passes no filter at all. This is the rule as SPEC.md words it.
pub spec fn is_first_match(rules: [Rule], submission: Submission, chosen: Size?) -> Bool {
  if chosen is some(first) {
    first < rules.size
      and passes_by_definition(rules[first], submission)
      and every i in 0..first { not passes_by_definition(rules[i], submission) }
  } else {
    every rule in rules { not passes_by_definition(rule, submission) }
  }
}

// The position of the submission's rule, or none if it has none. `is_first_match` can only judge an
// answer, and the claims about a whole replay need one, to pick out each rule's submissions.
// `first_match` claims both, which proves that the two agree.
pub spec fn rule_of(rules: [Rule], submission: Submission) -> Int? {
  rules.find_where(rule => passes_by_definition(rule, submission))
}
