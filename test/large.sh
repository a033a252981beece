#!/bin/sh
# Replays a million submissions through the built program, $PROGRAM. It runs in an empty folder.
set -eu

cat > rules <<'END'
reads   rate=100000    burst=10               where opcode = "read"
writes  rate=819200000 burst=8192 cost=bytes  where opcode = "write" and priority < 8
backups rate=1         burst=1                where tenant = "backup"
END

# Every 4 microseconds there are two reads, a write and a flush, all at once.
awk 'BEGIN {
  split("read read write flush", opcodes)
  print "time_ns,opcode,bytes,priority,tenant"
  for (i = 0; i < 1000000; i++)
    printf "%d,%s,4096,4,t%d\n", int(i / 4) * 4000, opcodes[i % 4 + 1], i % 7
}' > trace

"$PROGRAM" rules trace > out

# Both classes fall ever further behind, so the last of each, at 999,996,000 ns, waits longest.
# After the burst, a read leaves every 10,000 ns: (500,000 - 10) * 10,000 - 999,996,000.
# A write leaves every 5,000 ns: (250,000 - 2) * 5,000 - 999,996,000.
cat > expected <<'END'
class    admitted  refused  worst_wait_ns  worst_line
reads      500000        0     3999904000      999999
writes     250000        0      249994000     1000000
backups         0        0              -           -
END
head -n 4 out | diff expected -
grep -qx 'Submissions that passed unmetered: 250000' out

# Each line of the trace is in the report exactly once.
awk 'BEGIN { for (line = 2; line <= 1000001; line++) print line }' > lines
awk '$1 ~ /^[0-9]+$/ { print $1 } $1 == "line" && $3 == "at" { print $2 + 0 }' out |
  sort -n | cmp lines -

"$PROGRAM" --tick 1 rules trace | cmp out -

# With a tick of 1 ms, 12 reads and 6 writes leave as they arrive, and then a burst on each tick.
# The last 8 reads, from 999,984,000 ns on, leave on tick 49,999. The last 2 writes, from
# 999,992,000 ns on, leave on tick 124,997.
"$PROGRAM" --tick 1000000 rules trace > out
cat > expected <<'END'
class    admitted  refused  worst_wait_ns  worst_line
reads      500000        0    48999016000      999986
writes     250000        0   123997008000      999996
backups         0        0              -           -
END
head -n 4 out | diff expected -
awk '$1 ~ /^[0-9]+$/ { if ($4 == 0) at_once++; else if ($3 % 1000000 == 0) on_tick++ }
  END { exit !(at_once == 18 && on_tick == 749982) }' out

# One bad byte below all of those rows is found, in a file and in a pipe.
printf '0,read,4096,4,caf\351\n' >> trace
code=0
"$PROGRAM" rules trace > out 2>&1 || code=$?
echo "opthrottle: trace isn't UTF-8 text, first on line 1000002" | diff - out
[ "$code" = 2 ]
code=0
cat trace | "$PROGRAM" rules - > out 2>&1 || code=$?
echo "opthrottle: standard input isn't UTF-8 text, first on line 1000002" | diff - out
[ "$code" = 2 ]
