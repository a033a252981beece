# Notes

## Open questions about the spec
- **What does a submission cost?** The spec doesn't say. It costs one token, unless its class says
  `cost=bytes`, and then it costs a token for each byte.
- **What happens to a submission that costs more than its class's burst?** No bucket could pay for
  it without going over its burst or below zero. It's refused and listed under its class. It takes
  no tokens, holds up nobody, and isn't offered to a later class.
- **May a trace's timestamps go backward?** They may, as they do when several CPUs record them. The
  trace isn't sorted: a submission still leaves after those above it in its class, and that counts
  toward its wait. The report has a note for each class in which that happens to an admitted one.
- **Has a rule "matched" if earlier rules took everything that passes its filter?** No. It's listed
  with the rules that never matched, and marked as shadowed.
- **Does the device's clock tick in whole nanoseconds?** It does here, so every admission is rounded
  up to one. If a submission costs the whole burst, the bucket has no room for what's refilled in
  that moment, and the rounding adds up, by under 1 ns for each one in the queue. With
  `rate=3000000 burst=1`, one second of arrivals at just that rate has a worst wait of 2 ms, and
  with `burst=2` it has none. The alternative is to keep exact times and round only what's printed.
  Then the printed times could break rule 5 by a nanosecond.
- **Should a trace that isn't strict CSV in UTF-8 be accepted?** It's refused. That includes a space
  outside a quoted cell, as in `1, "x"`, two columns with no name, and a single byte that isn't
  UTF-8. The alternative is to repair such a trace, and risk misreading it.

## Rules that must always hold
1. A submission is charged only to the first class, in rule order, whose filter it passes, or to none.
2. A bucket never holds more tokens than its burst, or fewer than zero.
3. A submission is never admitted before its arrival time.
4. Submissions of one class leave in their trace order.
5. In no stretch of time does a class get more than its burst plus what its rate refills.
6. No submission waits longer than its bucket and those ahead of it make it.
7. Every submission is reported once: as admitted, refused or unmetered.
8. A rule is listed as never matched if and only if it was no submission's first match.
9. A filter with an empty text in it never gets as far as a report.
10. When a file is refused as not UTF-8, the line that's named is the first with a bad byte.

## Other rules
- Waiting is for tokens and for earlier submissions of the same class. The device itself takes no
  time, and classes don't hold each other up.
- Tokens refill evenly, and fractions of one are kept, up to the burst.
- The replay goes on past the trace's last timestamp, until every queue is empty.
- A submission of 0 bytes in a `cost=bytes` class is free, but still waits its turn.
- If several submissions share the worst wait, the report names the first.
- A shadowed rule is shown with the first submission that passed its filter, and the class that
  took it.
- Lines end with LF or CR LF. Any other line break inside a rule or a comment, such as a bare CR, is
  a mistake.
- In the message about a bad byte, lines count from 1 and each LF ends one, even inside a quoted cell.
  A character that's cut short is bad on the line where it begins.
- Two classes can't have the same name. A name is one word, with no `=`.
- A filter that names a column that the trace lacks, compares a number with a text, or has an empty
  text anywhere, is a mistake in the rules, even if no submission would reach it. If a comparison has
  an empty text and another mistake, as `bytes = ""` does, the other one is reported.
- One column may have no name, but not two. A heading of only spaces, or only `:int`, has no name.
- Spaces around a trace's cells are dropped. An empty cell fails every comparison but `= null`, and
  so it passes a negated one, such as `!= 3`.
- In a quoted cell, spaces inside the quotes are dropped too.
- The unmetered list writes a text as a filter does, with a backslash before a quote or a backslash.
  A column's name is in backticks if it has a space, an `=`, a quote or a backtick.
- Numbers go up to 2^63 - 1. An admission later than that many nanoseconds is a mistake in the
  trace.
- The first mistake ends the run, and no report is printed.
