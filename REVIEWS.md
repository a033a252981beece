# Reviews
Both bugs below have since been fixed. Of the questions, a text with a space at its end is now
refused, and a line break in a cell gets a note. The owner decided that the rest stay as they are.

## 2027-01-07, second review, at f70fc74
One new bug, which is small and needs an invisible character in the rules. No crash was found. The
code hasn't changed since the review below, so its bug and its questions are still open.

### Bug: joining two rules files can bring a commented-out rule back to life
b.txt was saved with a byte-order mark, as some editors do, and its first rule is commented out.

    printf 'reads rate=1000 burst=1 where opcode = "read"\n' > a.txt
    printf '\357\273\277#old rate=1 burst=1 where true\n' > b.txt
    printf 'writes rate=1000 burst=1 where opcode = "write"\n' >> b.txt
    printf 'time_ns,opcode,bytes\n0,write,1\n0,write,1\n' > trace.csv
    cat a.txt b.txt > both.txt
    out/opthrottle --summary both.txt trace.csv

- **The right answer** is that `writes` admits both, with a worst wait of 1,000,000 ns, as it does
  with b.txt alone. README.md says that a line that begins with `#` is skipped, and the mark isn't
  text that a user can see. Refusing line 2 would also do.
- **The program** exited with 0. A class shown as `#old` took both writes, with a worst wait of
  1,000,000,000 ns, and `writes` was listed as shadowed. A no-break space before the `#`, as in text
  pasted from a web page, also makes the rule live. With a space after the `#`, the line is refused.

An invisible character also gets past "Two rules can't have the same name": `a`, and `a` after a
byte-order mark, are both accepted and look alike. With U+200E in place of the mark, the table has
two rows that are both called just `a`.

### For the owner to decide
These aren't counted as bugs, but each could mislead or hold up a user.

- **A filter's text keeps the spaces at its ends, but a cell doesn't.** So `tenant = "web "` doesn't
  pass the cell `"web "`, or any other, and the `!=` of such a text passes them all. `""` is refused
  because no cell can equal it. Should these be refused too?
- **Two stray quotes can swallow the rows between them.** If one row's last cell is `"a` and a later
  row's is `c"`, CSV makes that one cell. Three such rows were replayed as one, without a word. Should
  a line break in a cell get a note?
- **A space before `:int` becomes part of the column's name.** With the heading `sector :int`,
  `sector < 2` is refused with "the trace has no sector column". Should that space be dropped?
- **A `:int` column can't hold an unsigned 64-bit value,** such as a sector of 18446744073709551615.
  NOTES.md gives the limit, but the message says that the cell "must be a 64-bit whole number".
  Should it give the range?
- **A rule for each tenant is slow, even when they all match.** With 1,000 rules like
  `where tenant = "t00042"` above one `where true`, two million rows took 30 s, against 0.6 s for one
  rule. Most rows went to the last rule. `per=` can't give tenants different rates. Is that fast enough?

### What was tried
- 4,000 random filters on 100 rows each, against a new model. They had `like`, `contains`,
  `starts_with` and the order of texts, on quotes, backslashes, `%`, `_` and characters of up to four
  bytes, with a column on either side and `and`, `or` and `not` mixed without parentheses. All agreed.
- 1,500 decimals with exponents against the whole numbers next to them, and three kinds of nesting at
  every depth up to and past the limit. Each had the right answer, or was refused as too deep.
- About 90 filters as someone used to C or SQL might write them, such as `4k`, `0x10`, `==`,
  `0 < bytes < 100` and `opcode = "read" or "write"`. Each was refused or read as it's written.
- Odd headings, look-alike names, joined rules files, repeated options and odd file names.
- A trace of 4.6 GB with a known answer, from a file and from a pipe, and with a bad last line. It
  took 5 s, and about as much memory as the file's size.
- Slow and non-blocking pipes, with a character and a CR LF split between two writes.
- README.md's figures for ten million rows, which hold. Also 100 columns, 5,000 `per=` rules, keys that
  are multiples of 2^32, and large traces with no LF or an unclosed quote. Each took under 5 s.

## 2027-01-07, at c8641f3
One bug, which is about speed. No wrong report and no crash was found.

### Bug: a long `in (…)` list turns a second's replay into minutes
One rule names the 5,000 tenants of a tier. The trace has the size that README.md gives, two million
submissions among 100,000 tenants.

    awk 'BEGIN { print "time_ns,opcode,bytes,tenant"
      for (i = 0; i < 2000000; i++) printf "%d,write,4096,t%05d\n", i, i % 100000 }' > trace.csv
    echo "gold rate=1000 burst=1 where tenant in ($(seq -f '"t%05g"' -s, 0 4999))" > list.txt
    echo 'gold rate=1000 burst=1 where tenant < "t05000"' > range.txt
    out/opthrottle --summary list.txt trace.csv

- **The right answer** is the report within seconds. range.txt picks the same tenants, and gives the
  same report, byte for byte, in 0.8 s. Real tenants' names don't fall in a range, so a list is the
  way to write a tier, and the team reruns the tool after each edit of the rules.
- **The program** printed the right report after 136 s in a release build, and 138 s in a plain one.
  On another trace of that size, a list of 1,000 took 41 s.

### For the owner to decide
These aren't counted as bugs, but each could mislead or hold up a user.

- **With `cost=bytes` and `--tick`, a burst that covers a tick's refill may not be enough.** README.md
  and NOTES.md only warn of a burst that's smaller than that. `rate=30000000 burst=131072 cost=bytes`
  refills 120,000 in 4 ms. Yet of 1,000 writes of 69,632 bytes that arrive at 0, the last waits
  2.32 s with no tick and 4.00 s with `--tick 4000000`, since two never fit in one burst. That follows
  the rules. Should README.md warn of it?
- **A trace that's cut short inside its last cell is replayed without a word.** If `0,4096` is cut to
  `0,40`, it's charged 40 bytes. CSV allows a last line with no line break. Should that get a note?
- **A column of numbers with no `:int` is text.** `queue < 2` is refused, but `queue < "2"` is
  accepted, and passes a cell of `10`. Should the refusal suggest `:int`?
- **Each rule that never matches slows every row,** even below `where true`. With 200 of them, two
  million rows took 16 s, where they took 0.7 s without. Is that fast enough?
- **One long value widens every row of the table.** With `per=tenant`, a name of 4,000 characters
  among 100,000 tenants made a summary of 406 MB. Should the class column have a greatest width?

### What was tried
- 8,000 random sets of rules and traces, against a new model in exact fractions, comparing every line
  of the report. They had nested filters, `per=`, `--top`, `--tick`, ties, empty cells, time going
  backward and numbers up to 2^63 - 1. All agreed, including 444 in which the clock ran out.
- Odd filters: decimals beyond 2^53, huge exponents, nulls, escapes, deep nesting and keywords as names.
- Odd files: empty, cut short, doubled, with blank lines, stray quotes, bare CRs, byte-order marks,
  UTF-16, line breaks in cells, and control or invisible characters.
- The edges of `--tick`, links, pipes, the report piped back in, swapped files, closed streams and a
  full disk.
- Two million rows with a tick, with 100,000 classes, with a class for each row, and all unmetered.
  Each took under 3 s.
