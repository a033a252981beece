# Notes

## Rules that must always hold
A rule is one class, or with `per=` a class for each combination of values. What's said of a class
here holds for both kinds.

- A submission is charged only to one class of the first rule whose filter it passes, or to none.
- A bucket never holds more tokens than its burst, or fewer than zero.
- A submission is never admitted before its arrival time.
- Submissions of one class leave in their trace order.
- In no stretch of time does a class get more than its burst plus what its rate refills.
- Every admission is at the submission's arrival or on a tick, and none misses such a time at which
  it could have left. Without `--tick`, every nanosecond is a tick.
- Two submissions share a bucket if and only if they have the same first match and are equal in each
  of its `per=` columns. No class's waits depend on another class's submissions.
- Every submission is reported once: as admitted, refused or unmetered.
- The rows under a rule add up to that rule's row, with or without `--top`.
- A rule is listed as never matched if and only if it was no submission's first match.
- A report has the note about a line break if and only if a row or the header spans lines.
- No report is printed if a rule's name has an invisible character, or a filter has an empty text.
  Nor is one printed if a text that begins or ends with a space or a tab is on either side of `=`,
  `!=`, `in` or `not in`, even in `" a" = null`.
- When a file is refused as not UTF-8, the line that's named is the first with a bad byte.

## Other rules
These are the rules that neither SPEC.md nor README.md gives.

### The replay
- The device itself takes no time, and the replay goes on past the trace's last timestamp, until
  every queue is empty.
- Tokens refill evenly, and fractions of one are kept, up to the burst. They're taken when a
  submission leaves.
- A submission of 0 bytes in a `cost=bytes` class is free, but still waits its turn.
- One that waits only for its turn leaves on a tick even if it's free, or if time went backward and
  the one ahead left between ticks. Several can leave on the same tick.
- An admission later than 2^63 - 1 ns is a mistake in the trace, with or without `--tick`.

### The rules file
- Lines end with LF or CR LF. Any other line break inside a rule or a comment, such as a bare CR, is
  a mistake.
- Spaces, tabs, form feeds and CRs at the ends of a line are dropped, so they aren't part of a name.
  If the file begins with two byte-order marks, only the first is skipped.
- Two rules can't have the same name. A name is one word, with no `=`.
- A rate or a burst goes up to 2^63 - 1.
- `per=` can name even `time_ns` or `bytes`. A name is taken as it's written, so backticks don't
  quote it, and the column with no name is out. It's a mistake if `per=` is given twice, or a name
  in it is empty or repeated.
- It's a mistake if a rule names a column that the trace lacks, or compares a number with a text.
  Every rule is checked, even if no submission would reach it.

### The trace
- Spaces around a cell are dropped, even inside its quotes. So is a line break at either end, though
  it still gets the note. A CR with no LF gets none.
- An empty cell fails every comparison but `= null`, and so it passes a negated one, such as `!= 3`.
- One column may have no name. A heading of only spaces, or only `:int`, has no name.

### The report
- The unmetered list and a class's name write a text as a filter does, with a backslash before a
  quote or a backslash. A column's name is in backticks if it has a space, an `=`, a quote or a
  backtick.
- Control characters are replaced, so two classes that differ only in those look alike.
- A `per=` rule that was no submission's first match has no classes, and so no rows under it.

### Messages
- A name's first invisible character is reported before its line's other mistakes, except a wrong
  line ending.
- A mistake in a rule's `per=` is reported before its filter's columns are checked. A filter's
  comparisons are checked from left to right. Within one, a wrong column or kind comes first, as in
  `bytes = ""`, then an empty text, and then a text with a space at its end.
- A message about a filter writes the column with no name as two backticks.
- In the message about a bad byte, lines count from 1 and each LF ends one, even inside a quoted
  cell. A character that's cut short is bad on the line where it begins.
