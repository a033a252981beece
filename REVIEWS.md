# Reviews

## 2027-01-07, at c8641f3
One bug, which is about speed. No wrong report and no crash was found.

### Bug: a long `in (…)` list turns a second's replay into minutes
One rule names the 5,000 tenants of a tier. The trace has the size that README.md gives, two million
submissions among 100,000 tenants.

    awk 'BEGIN { print "time_ns,opcode,bytes,tenant"
      for (i = 0; i < 2000000; i++) printf "%d,write,4096,t%05d\n", i, i % 100000 }' > trace.csv
    echo "gold rate=1000 burst=1 where tenant in ($(seq -f '"t%05g"' -s, 0 4999))" > list.txt
    echo 'gold rate=1000 burst=1 where tenant < "t05000"' > range.txt
    out/opthrottle --summary list.txt trace.csv

- **The right answer** is the report within seconds. range.txt picks the same tenants, and gives the
  same report, byte for byte, in 0.8 s. Real tenants' names don't fall in a range, so a list is the
  way to write a tier, and the team reruns the tool after each edit of the rules.
- **The program** printed the right report after 136 s in a release build, and 138 s in a plain one.
  On another trace of that size, a list of 1,000 took 41 s.

### For the owner to decide
These aren't counted as bugs, but each could mislead or hold up a user.

- **With `cost=bytes` and `--tick`, a burst that covers a tick's refill may not be enough.** README.md
  and NOTES.md only warn of a burst that's smaller than that. `rate=30000000 burst=131072 cost=bytes`
  refills 120,000 in 4 ms. Yet of 1,000 writes of 69,632 bytes that arrive at 0, the last waits
  2.32 s with no tick and 4.00 s with `--tick 4000000`, since two never fit in one burst. That follows
  the rules. Should README.md warn of it?
- **A trace that's cut short inside its last cell is replayed without a word.** If `0,4096` is cut to
  `0,40`, it's charged 40 bytes. CSV allows a last line with no line break. Should that get a note?
- **A column of numbers with no `:int` is text.** `queue < 2` is refused, but `queue < "2"` is
  accepted, and passes a cell of `10`. Should the refusal suggest `:int`?
- **Each rule that never matches slows every row,** even below `where true`. With 200 of them, two
  million rows took 16 s, where they took 0.7 s without. Is that fast enough?
- **One long value widens every row of the table.** With `per=tenant`, a name of 4,000 characters
  among 100,000 tenants made a summary of 406 MB. Should the class column have a greatest width?

### What was tried
- 8,000 random sets of rules and traces, against a new model in exact fractions, comparing every line
  of the report. They had nested filters, `per=`, `--top`, `--tick`, ties, empty cells, time going
  backward and numbers up to 2^63 - 1. All agreed, including 444 in which the clock ran out.
- Odd filters: decimals beyond 2^53, huge exponents, nulls, escapes, deep nesting and keywords as names.
- Odd files: empty, cut short, doubled, with blank lines, stray quotes, bare CRs, byte-order marks,
  UTF-16, line breaks in cells, and control or invisible characters.
- The edges of `--tick`, links, pipes, the report piped back in, swapped files, closed streams and a
  full disk.
- Two million rows with a tick, with 100,000 classes, with a class for each row, and all unmetered.
  Each took under 3 s.
