#!/bin/sh
# Gives the built program, $PROGRAM, files that are large in other ways than the number of rows. It
# runs in an empty folder. Each run takes about a second, but minutes if its work is quadratic.
set -eu

n=300000

# Replays the files rules and trace, and checks that the report has a line that matches.
expect_line() {
  timeout 40 "$PROGRAM" rules trace > out || { echo "$1: exit code $? (124 is too slow)"; exit 1; }
  grep -q -- "$2" out || { echo "$1: the report has no line like '$2'"; exit 1; }
}

# Prints a format n times, for each number from 1.
repeat() {
  awk -v n=$n -v format="$1" 'BEGIN { for (i = 1; i <= n; i++) printf format, i }'
}

printf 'time_ns,bytes\n0,%d\n' $n > trace
{ echo 'all rate=1 burst=1 where true'; repeat 'c%d rate=1 burst=1 where bytes > 0\n'; } > rules
expect_line 'many rules' "^Rules that never matched: $n\$"

{ printf 'a rate=1 burst=1 where '; repeat 'bytes = %d or '; echo false; } > rules
expect_line 'a long filter' '^Admitted by a:$'

{ printf 'a rate=1 burst=1 where bytes in (0'; repeat ', %d'; echo ')'; } > rules
expect_line 'a long list' '^Admitted by a:$'

{ printf 'a rate=1 burst=1 where '; repeat 'c%d = null or '; echo false; } > rules
{ printf time_ns,bytes; repeat ',c%d'; printf '\n0,0'; repeat ',%d'; echo; } > trace
expect_line 'many columns' " c$n=\"$n\"\$"

{ printf 'a rate=1 burst=1 per=bytes'; repeat ',c%d'; echo ' where true'; } > rules
expect_line 'many columns in per=' " c$n=\"$n\"]:\$"

echo "a rate=1 burst=1 where tenant like '%1%2%3%x' or tenant contains '1 x'" > rules
{ printf 'time_ns,bytes,tenant\n0,0,"'; repeat '""%d '; echo 'end"'; } > trace
expect_line 'a long cell' "\"$n end\"\$"
