# opthrottle

Replays a recorded trace of I/O submissions against per-class token buckets, to show how a device
queue would behave under a throttling policy. For each class it reports how many submissions were
admitted, how long each one waited and the worst wait. It also lists the submissions that passed
unmetered, and the rules that never matched.

Build it with `stet release -o out/opthrottle`, and then:

    $ out/opthrottle --summary example/rules.txt example/trace.csv
    class     admitted  refused  worst_wait_ns  worst_line
    urgent           1        0              0           6
    writes           2        1       62400000           5
    reads            3        0        3300000           9
    backups          0        0              -           -
    discards         0        0              -           -

    Submissions that passed unmetered: 1

    Rules that never matched: 2
      backups (rules line 5): shadowed, as when writes took trace line 4
      discards (rules line 6): no submission passes its filter

Without `--summary` it also lists every submission by its line in the trace, as in
[example/report.txt](example/report.txt). Give `-` as the trace to read standard input.

It exits with 1 for a mistake in either file, and names the line. It exits with 2 for a wrong
command line or a file that can't be read, and with 3 if the report couldn't be written. Ten million
submissions take about 13 seconds and 750 MB.

## The rules
Each line is a class, and the first whose filter a submission passes is the one that's charged.
Blank lines, and lines that begin with `#`, are skipped.

    urgent  rate=1000    burst=2                 where priority <= 1
    writes  rate=1048576 burst=131072 cost=bytes where opcode = "write"

- `rate` is in tokens a second and `burst` is in tokens. Both are whole numbers, at least 1. A
  bucket starts full.
- A submission costs one token, or with `cost=bytes` one for each byte. One that costs more than the
  burst could never be paid for, so it's refused, and holds up nobody.
- A filter compares the trace's columns with `=`, `!=`, `<`, `<=`, `>`, `>=` and `in (1, 2)`. Text
  goes in quotes, and also has `contains`, `starts_with` and `like`, which alone ignore case. Join
  them with `and`, `or`, `not` and parentheses. `where true` takes everything.

## The trace
It's CSV with a header, and a row for each submission.

    time_ns,opcode,bytes,priority,tenant
    0,read,4096,4,web

`time_ns` is the arrival time in nanoseconds. It and `bytes` are required, and can't be negative.
Filters can use any other columns that you add. `priority` holds whole numbers, and the rest hold
text unless their heading ends in `:int`, as in `sector:int`. Match an empty cell with `= null`.

## What's proved
For each submission that's replayed, with any rates, bursts and times:
- It's charged once, to the first class whose filter it passes, or else it's recorded as unmetered.
  No other class is charged. Whether it passes a filter is the filter library's answer.
- A bucket never holds more tokens than its burst, or fewer than zero.
- It's never admitted before its arrival time, or before one that its class was given earlier.
- It's admitted at the first nanosecond at which it has arrived, it's next and its tokens are there.
  It's refused only if it costs more than the burst. It's an error only if its time would come
  after 2^63 - 1 ns.
- In no stretch of time does a class get more than its burst plus what its rate refills.
- The submission that's picked as a class's worst waited at least as long as any other in it.

## What's only tested
Reading both files, checking the filters against the trace's columns, handing every row to the
replay in trace order, finding the rules that never matched, and printing the report. The tests
compare replays with a model that steps a nanosecond at a time, and run a million submissions
through the built program. That a filter has an answer for a row is also checked on every call.
