#!/bin/sh
# Replays two million submissions against long lists, through the built program, $PROGRAM. It runs
# in an empty folder. Each run takes about a second, but minutes if it searches a list for each row.
set -eu

awk 'BEGIN {
  print "time_ns,opcode,bytes,tenant"
  for (i = 0; i < 2000000; i++) printf "%d,write,%d,t%05d\n", i, i % 100000, i % 100000
}' > trace

# Prints a format for each number below n, with commas between.
list() {
  awk -v n="$1" -v format="$2" 'BEGIN { for (i = 0; i < n; i++) printf (i ? ", " : "") format, i }'
}

# Checks that a filter with a list soon gives the same report as one without.
expect_same() {
  echo "gold rate=1000 burst=1 where $3" > rules
  "$PROGRAM" --summary rules trace > expected
  echo "gold rate=1000 burst=1 where $2" > rules
  timeout 20 "$PROGRAM" --summary rules trace > out ||
    { echo "$1: exit code $? (124 is too slow)"; exit 1; }
  diff expected out
}

names=$(list 5000 '"t%05d"')
expect_same 'names' "tenant in ($names)" 'tenant < "t05000"'
expect_same 'not in' "tenant not in ($names)" 'tenant >= "t05000"'
expect_same 'numbers' "bytes in ($(list 5000 %d))" 'bytes < 5000'
expect_same 'decimals' "bytes in ($(list 5000 %d.0), $(list 5000 %d.5))" 'bytes < 5000'
expect_same 'no column' "'t04999' in ($names) and 0.5 not in ($(list 5000 %d))" true

expect_same 'a larger filter' \
  "opcode = 'read' or bytes > 9 and not (bytes = 10 or not tenant in ($names))" \
  'bytes > 10 and bytes < 5000'

# Every row is tried against a later rule for as long as none has passed its filter.
later='true
late rate=1 burst=1 where'
expect_same 'a rule that never matches' "$later opcode in ($names)" "$later false"
