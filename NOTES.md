# Notes

## Open questions about the spec
None.

## Rules that must always hold
A rule is one class, or with `per=` a class for each combination of values. What's said of a class
here holds for both kinds.

1. A submission is charged only to one class of the first rule whose filter it passes, or to none.
2. A bucket never holds more tokens than its burst, or fewer than zero.
3. A submission is never admitted before its arrival time.
4. Submissions of one class leave in their trace order.
5. In no stretch of time does a class get more than its burst plus what its rate refills.
6. No submission waits longer than its bucket, those ahead of it and the tick make it: none misses
   its arrival, or a tick, at which it could have left.
7. Every submission is reported once: as admitted, refused or unmetered.
8. A rule is listed as never matched if and only if it was no submission's first match.
9. A filter with an empty text in it never gets as far as a report.
10. When a file is refused as not UTF-8, the line that's named is the first with a bad byte.
11. Two submissions share a bucket if and only if they have the same first match and are equal in
    each of its `per=` columns.
12. No class's waits depend on another class's submissions.
13. The rows under a rule add up to that rule's row, with or without `--top`.
14. Every admission is at the submission's arrival or on a tick.
15. Without `--tick`, every nanosecond is a tick, so the report is the same as with `--tick 1`.
16. A rule whose name has an invisible character never gets as far as a report.
17. Nor does a filter with a text that begins or ends with a space or a tab, on either side of `=`,
    `!=`, `in` or `not in`.
18. A report has the note about a line break if and only if a row or the header spans lines.

## Other rules
- A submission costs one token, or one for each byte if its rule says `cost=bytes`.
- One that costs more than its class's burst is refused, and listed under that class. It takes no
  tokens, holds up nobody, and isn't offered to a later rule.
- A trace's timestamps may go backward, and it isn't sorted. A submission still leaves after those
  above it in its class, and that counts toward its wait. The report has a note for each class in
  which that happens to an admitted one.
- If earlier rules took everything that passes a rule's filter, it's listed with the rules that
  never matched, and marked as shadowed.
- The clock counts whole nanoseconds, as the kernel's will, and each admission is rounded up to one,
  even where that adds up along a queue.
- With `--tick`, tokens are taken when a submission leaves, and the bucket still stops at its burst
  until then, as rules 2 and 5 require. So a tick lets out at most a burst, and if a class refills
  more than that between ticks, its queue moves slower than its rate.
- One that waits only for its turn also leaves on a tick, even if it's free, or the one ahead of it
  left between ticks and time went backward. Several can leave on the same tick.
- A trace that isn't strict CSV in UTF-8 is refused, and never repaired.
- A trace's last line needs no line ending, so one that's cut short in its last cell gets no note.
- Waiting is for tokens and for earlier submissions of the same class. The device itself takes no
  time, and classes don't hold each other up.
- Tokens refill evenly, and fractions of one are kept, up to the burst.
- The replay goes on past the trace's last timestamp, until every queue is empty.
- A submission of 0 bytes in a `cost=bytes` class is free, but still waits its turn.
- If several submissions share the worst wait, the report names the first.
- A shadowed rule is shown with the first submission that passed its filter, and the class that
  took it.
- Lines end with LF or CR LF. Any other line break inside a rule or a comment, such as a bare CR, is
  a mistake.
- In the message about a bad byte, lines count from 1 and each LF ends one, even inside a quoted
  cell. A character that's cut short is bad on the line where it begins.
- Two rules can't have the same name. A name is one word, with no `=`.
- Spaces, tabs, form feeds and CRs at the ends of a line of the rules are dropped, so they aren't
  part of a name. If the file begins with two byte-order marks, only the first is skipped.
- A name's first invisible character is reported before its line's other mistakes, except a wrong
  line ending.
- A filter that names a column that the trace lacks, compares a number with a text, or has an empty
  text anywhere, is a mistake in the rules, even if no submission would reach it. If a comparison
  has an empty text and another mistake, as `bytes = ""` does, the other one is reported.
- So is a text that breaks rule 17, even in `" a" = null`. It's reported only if its comparison has
  no other mistake, not even an empty text. A filter's comparisons are checked from left to right.
- One column may have no name, but not two. A heading of only spaces, or only `:int`, has no name.
  A message about a filter writes that column as two backticks.
- A space before a heading's `:int` is part of the column's name.
- Spaces around a trace's cells are dropped. An empty cell fails every comparison but `= null`, and
  so it passes a negated one, such as `!= 3`.
- In a quoted cell, spaces inside the quotes are dropped too. So is a line break at either end,
  though it still gets the note. A CR with no LF gets none.
- The unmetered list writes a text as a filter does, with a backslash before a quote or a backslash.
  A column's name is in backticks if it has a space, an `=`, a quote or a backtick.
- Numbers go up to 2^63 - 1. An admission later than that many nanoseconds is a mistake in the
  trace, even if only its tick is that late.
- `per=` can name any column that has no space or comma in its name, even `time_ns` or `bytes`. The
  name is taken as it's written, so backticks don't quote it, and the column with no name is out.
- It's a mistake in the rules if `per=` is given twice, or a name in it is empty, repeated or not in
  the trace, even if no submission would reach the rule. That's reported before the filter's columns
  are checked.
- A class's name has its values as the unmetered list writes them, and `null` for an empty cell.
  Control characters are replaced there too, so two classes that differ only in those look alike.
- The table's first column is as wide as its longest name, with no limit.
- The classes that `--top` folds away keep their lists and notes. Its N goes up to 2^63 - 1.
- A `per=` rule that was no submission's first match has no classes, and so no rows under it.
- The first mistake ends the run, and no report is printed.
