# opthrottle

opthrottle shows how a device queue would behave under per-class throttling, before the policy goes
into a kernel module. You write rules that sort I/O submissions into classes, and give each class a
token bucket. The tool replays a recorded trace against those rules. For each class it reports how
many submissions were admitted, how long each one waited and the worst wait. It also lists the
submissions that matched no rule and passed unmetered, and the rules that never matched.

## Running it
Build it with `stet release -o out/opthrottle`. This replays the [rules](example/rules.txt) and the
[trace](example/trace.csv) in example/:

    $ out/opthrottle --summary example/rules.txt example/trace.csv
    class     admitted  refused  worst_wait_ns  worst_line
    urgent           1        0              0           6
    writes           2        1       62400000           5
    reads            3        0        3300000           9
    backups          0        0              -           -
    discards         0        0              -           -

    Submissions that passed unmetered: 1

    Rules that never matched: 2
      backups (rules line 5): shadowed, as when writes took trace line 4
      discards (rules line 6): no submission passes its filter

`worst_line` is the line in the trace of the submission that waited longest. A rule is *shadowed* if
some submissions pass its filter, but earlier rules took them all. Without `--summary`, the report
also lists every submission by its line, as in [example/report.txt](example/report.txt).

This is the whole command line:

    opthrottle [--summary] [--top N] [--tick N] RULES TRACE

| Argument | What it does |
|-|-|
| `RULES` | It names the file of [rules](#the-rules). |
| `TRACE` | It names the [trace](#the-trace). Give `-` to read standard input. |
| `-s`, `--summary` | It leaves out the lines about single submissions. |
| `--top N` | It shows only N of each [`per=`](#a-bucket-for-each-tenant) rule's classes in the table. |
| `--tick N` | It lets waiting submissions leave only on a [timer tick](#leaving-on-a-timer-tick), every N ns. |
| `-h`, `--help` | It prints the usage. |

Each N is a whole number from 1 to 2^63 - 1, with no unit.

The first mistake in either file ends the run with exit code 1. The message names its line, and no
report is printed. The code is 2 for a wrong command line or a file that can't be read or isn't
UTF-8, and 3 if the report couldn't be written. If a file isn't UTF-8, the message names the line of
the first bad byte.

Ten million submissions take about 13 seconds and 750 MB, or 1.2 GB if all are unmetered. Before you
rely on a report, read the [limits](#limits).

## The rules
Each line is a rule, and the first whose filter a submission passes is the one that's charged. A
rule is one class, unless it has `per=`. Blank lines, and lines that begin with `#`, are skipped.

    urgent  rate=1000    burst=2                 where priority <= 1
    writes  rate=1048576 burst=131072 cost=bytes where opcode = "write"

- A name can be in any alphabet, but it can't have an invisible character: one that Unicode calls a
  control, a space separator or default-ignorable. So a line with one before its `#`, such as a
  no-break space, is a mistake. Spaces and tabs can indent a line, and a byte-order mark can begin
  the file. **Look-alike letters aren't caught,** so a Latin `a` and a Cyrillic `а` are two names.
- `rate` is in tokens a second and `burst` is in tokens. Both are whole numbers, at least 1. A
  bucket starts full.
- A submission costs one token, or with `cost=bytes` one for each byte. One that costs more than the
  burst could never be paid for, so it's refused, and listed under its class. It takes no tokens,
  holds up nobody, and isn't offered to a later rule.
- The clock counts whole nanoseconds, as the kernel's will, and each admission is rounded up to
  one. When each submission costs the whole burst, the rounding can add up along a queue, by under
  1 ns for each. With `rate=3 burst=1`, the last of four that arrive together waits
  1,000,000,002 ns.
- A filter compares the trace's columns with `=`, `!=`, `<`, `<=`, `>`, `>=` and `in (1, 2)`. Text
  goes in quotes, and also has `contains`, `starts_with` and `like`, which alone ignore the case of
  A to Z. In a `like`, `%` is any run of characters and `_` is one. Join them with `and`, `or`,
  `not` and parentheses. `where true` takes everything.
- A list can be long. With 5,000 names in an `in` or a `not in`, two million submissions take about
  a second.
- An empty cell is null, so no cell is an empty text, and `""` or `''` in a filter is a mistake.
  Write `tenant = null` or `tenant != null`.
- A cell loses the spaces and tabs at its ends, so a text that begins or ends with one is a mistake
  in `=`, `!=`, `in` and `not in`. Other comparisons allow it, so `starts_with "web "` finds
  `web server`.

## A bucket for each tenant
With `per=`, a rule stands for a class for each value of a column, so one tenant's flood doesn't
hold up the others. If `web` sends one write and then `db` sends three, all at once:

    $ cat example/tenants/rules.txt
    writes rate=1000 burst=1 per=tenant where opcode = "write"
    $ out/opthrottle --summary example/tenants/rules.txt example/tenants/trace.csv
    class                   admitted  refused  worst_wait_ns  worst_line
    writes                         4        0        2000000           5
      writes[tenant="db"]          3        0        2000000           5
      writes[tenant="web"]         1        0              0           2

    Submissions that passed unmetered: 0

    Rules that never matched: 0

- Each class has its own queue and its own full bucket, with the rule's rate, burst and cost.
  **Nothing caps the sum of a rule's classes,** so 200 tenants can get 200 times its rate.
- `per=tenant,priority` makes a class for each combination, such as
  `writes[tenant="db" priority=4]`. Any column will do if its name has no space or comma. Leave off
  `:int`.
- Values are equal as they are for a filter's `=`: `db` isn't `DB`, and in a number column `07` is
  `7`. An empty cell is a value of its own, as in `writes[tenant=null]`.
- The rule's row has its classes' totals and their worst wait, with the lowest line on a tie. Below
  it, the longest worst wait comes first, and classes that admitted nothing come last. Ties go to
  the class whose first submission is higher in the trace. Lists and notes are in that order too.
- `--top N` keeps the first N class rows under each rule, and folds the rest into one, such as
  `(197 more)`. It changes only the table.

Two million submissions among 100,000 tenants take about 2 seconds and 200 MB.

## Leaving on a timer tick
A waiting submission normally leaves in the very nanosecond that its tokens are there. `--tick N`
shows the waits if the queues are woken by a timer instead, every N ns. With `rate=1000 burst=1`,
two submissions that arrive at 500 ns are admitted at 500 and 1,000,500 ns. With `--tick 4000000`,
they're admitted at 500 and 4,000,000 ns.

- Ticks fall at every multiple of N on the trace's clock, counted from 0, and are the same for every
  class. `--tick 1` is the same as no option.
- A submission that has no need to wait is admitted as it arrives. One that has to wait, for tokens
  or for its turn, leaves on the first tick at which it's next and its tokens are there. If that's
  after 2^63 - 1 ns, it's a mistake on its line of the trace.
- A bucket still stops filling at its burst, so **a tick lets out at most a burst,** and waits can
  grow by far more than one tick. With `rate=1000 burst=1` and a tick of 4 ms, a queue moves at 250
  a second. It takes `burst=4` to keep up 1,000.
- The report keeps its form, and doesn't mention the tick. Its times, its waits and the order of its
  classes come from these admissions. What's refused, unmetered or never matched doesn't change.

## The trace
A trace is CSV with a header, and a row for each submission.

    time_ns,opcode,bytes,priority,tenant
    0,read,4096,4,web

`time_ns` is the arrival time in nanoseconds. It and `bytes` are required, and can't be negative.
Filters can use any other columns that you add. `priority` holds whole numbers, and the rest hold
text unless their heading ends in `:int`, as in `sector:int`.

The trace isn't sorted, and its times may go backward. A submission still leaves after those above
it in its class, and that counts toward its wait. The report has a note below the table for each
class in which that happens to an admitted submission.

A trace that isn't strict CSV in UTF-8 is refused, and never repaired. That includes a space outside
a quoted cell, as in `1, "x"`, two columns with no name, and a single byte that isn't UTF-8.

A quoted cell may have a line break, so two stray quotes make the lines between them into one row.
If any cell has an LF, even in the header, this comes straight after the table, also in a summary.
It names the line where the first such row begins.

    Note: a quoted cell has a line break, first in the row on trace line 2. The lines that it joins count as one row.

## Limits
- **With `cost=bytes`, a tick can slow a queue even if the burst covers a tick's refill,** since
  only whole submissions leave. `rate=30000000 burst=131072 cost=bytes` refills 120,000 tokens in 4
  ms, but two writes of 69,632 bytes never fit in one burst. If 1,000 of them arrive together, the
  last waits 2.3 s with no tick, and 4.0 s with `--tick 4000000`.
- **A replay's time grows with the number of rules, including those that never match.** Such a rule
  is tried on every submission, even below `where true`, to find out whether it's shadowed. With 200
  of them, two million submissions take over 20 times as long as with one rule.
- **A trace that's cut short in its last cell isn't noticed,** since the last line needs no line
  ending. If `0,4096` is cut to `0,40`, it's replayed as 40 bytes.
- **`:int` takes no space before it.** In `sector :int`, the space is part of the column's name, so
  a filter finds no `sector` column.
- **A number column holds numbers up to 2^63 - 1,** so a larger unsigned 64-bit value is a mistake
  in the trace.
- **Without `:int`, a column of your own compares as text,** so `"10"` comes before `"2"`.
- **One long value widens the whole table,** because the first column is as wide as the longest name
  of a class, and a `per=` class has its values in its name.

## What's proved
The compiler proves what's in this section for every input. For any trace that's replayed to its
end, with any rates, bursts, times and tick, the four rules of [SPEC.md](SPEC.md) hold:

1. A submission is charged only to one class of the first rule whose filter it passes, or to none if
   it passes no filter.
2. A bucket never holds more tokens than its burst, or fewer than zero.
3. A submission is never admitted before its arrival time.
4. Submissions of one class leave in their trace order.

The same replays are proved to keep the rules in the next four groups.

### No submission is lost
- Every row below the header is replayed as one submission, in order, with the values in its cells.
- A submission is unmetered if it passes no filter, refused if it costs more than its rule's burst,
  and otherwise admitted. It's in just that one list, and the lists have nothing else.

### Each submission goes to the right bucket
- Two submissions share a bucket if and only if they go to the same rule and are equal in each of
  its `per=` columns.
- A cell is `in` a list if and only if it's equal to one of its items, wherever that list is in a
  filter.

### Waits are neither too short nor too long
- Each class starts with a full bucket. In no stretch of time does it get more than its burst plus
  what its rate refills.
- Every admission is at the submission's arrival or on a tick, and every class has the tick that was
  asked for.
- No submission could have been admitted sooner, as it arrived or on a tick, without breaking one of
  the rules above. With a tick of 1 ns, none could have been admitted a nanosecond sooner.
- A class's waits depend only on the tick and on its own rate, burst and submissions.

### The report's facts are worked out correctly
- A class's worst wait is its longest, and on a tie the first such submission is named.
- A rule's classes are ranked as "A bucket for each tenant" says, each once and with its own
  numbers. The rule's row has their totals and their worst wait. So does the row that `--top N`
  folds, for the classes past the first N. The rows under a rule add up to its row, with or without
  `--top`.
- The rules that never matched are just those that were no submission's first match, in rule order.
  One is shadowed if and only if a submission passes its filter. The first such submission is the
  one that's named, with the class of an earlier rule that took it.
- Time is found to go backward in a class at the first admitted submission that arrived before the
  one ahead. A row that spans lines is found if and only if a cell or a heading has an LF.

### Bad input gives no report
- A file is accepted as text, unchanged, if and only if it's UTF-8. Otherwise the first line with a
  bad byte is found.
- A replay never starts unless the rules have been checked. No report is printed if a rule's name
  has an invisible character, its `per=` has a column that the trace lacks, or its filter has an
  empty text. Nor is one printed if an `=`, `!=`, `in` or `not in` has a text that begins or ends
  with a space or a tab.
- A replay only stops with an error if a row can't be read, or an admission would come after
  2^63 - 1 ns. No report is printed unless the replay reached the end of the trace.

### Where the proofs stop
The proofs about a replay start from the rules and columns after they've been read, and end before
the report is printed. They rely on the CSV library to split the trace into rows, on the filter
library for every comparison but a column's `in` and `not in`, and on the decimal library to say
which whole number a list's `4096.0` is. They don't rule out a crash, or say how long a replay
takes.

## What's only tested
- Reading the command line, the two files, the rules and the trace's header is only tested, and so
  is checking the filters against the columns. That includes telling a comment from a rule,
  accepting every other name and text, and taking the tick to be 1 ns if there's no `--tick`.
- Only tests check which rows count as mistakes, which line each row is on, and which line the note
  about a line break names.
- Only tests check that filters mean what this page says.
- Printing is only tested. That covers the report's counts, waits, names and fields, the place of
  each row, list and note, and the messages with their files and lines.
- It's only tested that the program doesn't crash. As it runs, it checks that no number overflows
  and that a filter has an answer for each row, so a slip there would end the run and not give a
  wrong report.

The tests draw rules, traces and ticks, with filters and `per=` on every kind of column and with
empty cells. They compare replays with two models in [src/model.tests](src/model.tests). One steps a
nanosecond at a time, and the other takes any numbers up to 2^63 - 1. They also compare each printed
line with the model's, and read the printed numbers and fields back. Scripts run two million
submissions among 100,000 tenants through the built program, a million on a tick, two million
against lists of 5,000, and 300,000 rules or columns.

`stet prove --thorough` checks the proofs, and `stet test --thorough --scripts` runs the tests.
