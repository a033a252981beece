#!/bin/sh
# Replays two million submissions among 100,000 tenants through the built program, $PROGRAM. It runs
# in an empty folder. Each run takes a few seconds, but far longer if it searches for a tenant.
set -eu

echo 'writes rate=1000 burst=1 per=tenant where opcode = "write"' > rules

# The tenants take turns, 20 times over, and everything arrives at once.
awk 'BEGIN {
  print "time_ns,opcode,bytes,tenant"
  for (i = 0; i < 2000000; i++) printf "0,write,4096,t%d\n", i % 100000
}' > trace

# Each tenant's last submission waits 19 ms, so they all tie. The last round begins on line 1900002.
timeout 60 "$PROGRAM" --summary --top 2 rules trace > out
diff - out <<'END'
class                  admitted  refused  worst_wait_ns  worst_line
writes                  2000000        0       19000000     1900002
  writes[tenant="t0"]        20        0       19000000     1900002
  writes[tenant="t1"]        20        0       19000000     1900003
  (99998 more)          1999960        0       19000000     1900004

Submissions that passed unmetered: 0

Rules that never matched: 0
END

# In the full report, every tenant has its row, and a list with its own lines and waits.
timeout 60 "$PROGRAM" rules trace > out
awk '
  function check(is_right) { if (!is_right) { print "wrong: " $0; exit 1 } }
  /^  writes/ { check($1 == "writes[tenant=\"t" rows++ "\"]" && $2 == 20) }
  /^Admitted by/ { tenant = lists++; round = 0; check($3 == "writes[tenant=\"t" tenant "\"]:") }
  $1 ~ /^[0-9]+$/ {
    check($1 == 2 + tenant + 100000 * round && $4 == 1000000 * round)
    round++
    admitted++
  }
  END { check(rows == 100000 && lists == 100000 && admitted == 2000000) }
' out
