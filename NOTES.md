# Notes

## Open questions about the spec
None.

## Rules that must always hold
1. A submission is charged only to the first class, in rule order, whose filter it passes, or to none.
2. A bucket never holds more tokens than its burst, or fewer than zero.
3. A submission is never admitted before its arrival time.
4. Submissions of one class leave in their trace order.
5. In no stretch of time does a class get more than its burst plus what its rate refills.
6. No submission waits longer than its bucket and those ahead of it make it.
7. Every submission is reported once: as admitted, refused or unmetered.
8. A rule is listed as never matched if and only if it was no submission's first match.
9. A filter with an empty text in it never gets as far as a report.
10. When a file is refused as not UTF-8, the line that's named is the first with a bad byte.

## Other rules
- A submission costs one token, or one for each byte if its class says `cost=bytes`.
- One that costs more than its class's burst is refused, and listed under that class. It takes no
  tokens, holds up nobody, and isn't offered to a later class.
- A trace's timestamps may go backward, and it isn't sorted. A submission still leaves after those
  above it in its class, and that counts toward its wait. The report has a note for each class in
  which that happens to an admitted one.
- If earlier rules took everything that passes a rule's filter, it's listed with the rules that
  never matched, and marked as shadowed.
- The clock ticks in whole nanoseconds, as the kernel's will, and each admission is rounded up to
  one, even where that adds up along a queue.
- A trace that isn't strict CSV in UTF-8 is refused, and never repaired.
- Waiting is for tokens and for earlier submissions of the same class. The device itself takes no
  time, and classes don't hold each other up.
- Tokens refill evenly, and fractions of one are kept, up to the burst.
- The replay goes on past the trace's last timestamp, until every queue is empty.
- A submission of 0 bytes in a `cost=bytes` class is free, but still waits its turn.
- If several submissions share the worst wait, the report names the first.
- A shadowed rule is shown with the first submission that passed its filter, and the class that
  took it.
- Lines end with LF or CR LF. Any other line break inside a rule or a comment, such as a bare CR, is
  a mistake.
- In the message about a bad byte, lines count from 1 and each LF ends one, even inside a quoted
  cell. A character that's cut short is bad on the line where it begins.
- Two classes can't have the same name. A name is one word, with no `=`.
- A filter that names a column that the trace lacks, compares a number with a text, or has an empty
  text anywhere, is a mistake in the rules, even if no submission would reach it. If a comparison
  has an empty text and another mistake, as `bytes = ""` does, the other one is reported.
- One column may have no name, but not two. A heading of only spaces, or only `:int`, has no name.
- Spaces around a trace's cells are dropped. An empty cell fails every comparison but `= null`, and
  so it passes a negated one, such as `!= 3`.
- In a quoted cell, spaces inside the quotes are dropped too.
- The unmetered list writes a text as a filter does, with a backslash before a quote or a backslash.
  A column's name is in backticks if it has a space, an `=`, a quote or a backtick.
- Numbers go up to 2^63 - 1. An admission later than that many nanoseconds is a mistake in the
  trace.
- The first mistake ends the run, and no report is printed.
