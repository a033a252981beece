class     admitted  refused  worst_wait_ns  worst_line
urgent           1        0              0           6
writes           2        1       62400000           5
reads            3        0        3300000           9
backups          0        0              -           -
discards         0        0              -           -

Admitted by urgent:
  line  arrival_ns  admitted_ns  wait_ns
     6      400000       400000        0

Admitted by writes:
  line  arrival_ns  admitted_ns   wait_ns
     4      200000       200000         0
     5      300000     62700000  62400000

Refused by writes, as larger than its burst of 131072:
  line 7, at 500000 ns: bytes=1048576

Admitted by reads:
  line  arrival_ns  admitted_ns  wait_ns
     2           0            0        0
     3      100000      2000000  1900000
     9      700000      4000000  3300000

Submissions that passed unmetered: 1
  line 8, at 600000 ns: opcode="flush" bytes=0 priority=4 tenant="db"

Rules that never matched: 2
  backups (rules line 5): shadowed, as when writes took trace line 4
  discards (rules line 6): no submission passes its filter
