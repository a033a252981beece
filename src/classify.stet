// Decides which rule a submission belongs to.
import ./matcher { is_passed }
import ./rules { Rule }
import ./submissions { Submission }

// Whether the rule at `chosen` is the first whose filter the submission passes. If `chosen` is
// none, whether it passes no filter at all.
pub spec fn is_first_match(rules: [Rule], submission: Submission, chosen: Size?) -> Bool {
  if chosen is some(first) {
    first < rules.size
      and is_match(rules[first], submission)
      and every i in 0..first { not is_match(rules[i], submission) }
  } else {
    every rule in rules { not is_match(rule, submission) }
  }
}

pub spec fn is_match(rule: Rule, submission: Submission) -> Bool {
  is_passed(rule.matcher.filter, submission.fields)
}

// The position of the submission's rule, or none if it has none.
pub spec fn rule_of(rules: [Rule], submission: Submission) -> Int? {
  rules.find_where(rule => is_match(rule, submission))
}

// The rules must have passed `validate.check` for this submission's trace.
pub fn first_match(rules: [Rule], submission: Submission) -> Size? {
  claim is_first_match(rules, submission, result)
  claim result == rule_of(rules, submission)

  for position, rule in rules {
    if passes(rule, submission) { return position }
  }

  none
}

pub fn passes(rule: Rule, submission: Submission) -> Bool {
  rule.matcher.matches(submission.fields)
}
