// When a waiting submission leaves: on the next whole nanosecond, or with `--tick` on a tick.
import server/scenarios { CommandResult, run_command, write_file }
import ../main { trace_header, with_tool }

test "rounding up to whole nanoseconds adds up if each one costs the whole burst" with scenarios {
  expected = """
    class  admitted  refused  worst_wait_ns  worst_line
    all           4        0     1000000002           5

    Admitted by all:
      line  arrival_ns  admitted_ns     wait_ns
         2           0            0           0
         3           0    333333334   333333334
         4           0    666666668   666666668
         5           0   1000000002  1000000002

    Submissions that passed unmetered: 0

    Rules that never matched: 0

    """
  with_tool(() => {
    write_file("rules", "all rate=3 burst=1 where true\n")
    rows = "{trace_header}\n" + "0,read,512,db\n".repeat(4)
    expect run_command("{each("", "--tick 1")} rules -", input: rows)
      == CommandResult { stdout: expected }
  })
}

test "with --tick, only a submission that has to wait leaves on a tick" with scenarios {
  rules = """
    writes rate=1000 burst=1 where opcode = "write"
    """
  rows = """
    {trace_header}
    500,write,4096,db
    500,write,4096,db
    9000001,write,4096,db
    """
  expected = """
    class   admitted  refused  worst_wait_ns  worst_line
    writes         3        0        3999500           3

    Admitted by writes:
      line  arrival_ns  admitted_ns  wait_ns
         2         500          500        0
         3         500      4000000  3999500
         4     9000001      9000001        0

    Submissions that passed unmetered: 0

    Rules that never matched: 0

    """
  with_tool(() => {
    write_file("rules", rules)
    expect run_command("--tick 4000000 rules -", input: rows) == CommandResult { stdout: expected }
  })
}

test "every class has the same ticks, and tokens that are there on one are taken then"
    with scenarios {
  rules = """
    writes rate=1000 burst=1 where opcode = "write"
    reads rate=1000 burst=1 where opcode = "read"
    """
  rows = """
    {trace_header}
    0,write,4096,db
    0,write,4096,db
    1,read,4096,web
    1,read,4096,web
    """
  expected = """
    class   admitted  refused  worst_wait_ns  worst_line
    writes         2        0        1000000           3
    reads          2        0        1999999           5

    Admitted by writes:
      line  arrival_ns  admitted_ns  wait_ns
         2           0            0        0
         3           0      1000000  1000000

    Admitted by reads:
      line  arrival_ns  admitted_ns  wait_ns
         4           1            1        0
         5           1      2000000  1999999

    Submissions that passed unmetered: 0

    Rules that never matched: 0

    """
  with_tool(() => {
    write_file("rules", rules)
    expect run_command("--tick 1000000 rules -", input: rows) == CommandResult { stdout: expected }
  })
}

test "--tick doesn't change what's refused, unmetered or never matched" with scenarios {
  rules = """
    writes rate=1000000 burst=4096 cost=bytes where opcode = "write"
    backups rate=1 burst=1 where opcode = "write" and tenant = "db"
    """
  rows = """
    {trace_header}
    7300000,write,4096,db
    7400000,write,8192,db
    7500000,flush,0,db
    7600000,write,1024,web
    """
  expected = """
    class    admitted  refused  worst_wait_ns  worst_line
    writes          2        1        4400000           5
    backups         0        0              -           -

    Admitted by writes:
      line  arrival_ns  admitted_ns  wait_ns
         2     7300000      7300000        0
         5     7600000     12000000  4400000

    Refused by writes, as larger than its burst of 4096:
      line 3, at 7400000 ns: bytes=8192

    Submissions that passed unmetered: 1
      line 4, at 7500000 ns: opcode="flush" bytes=0 tenant="db"

    Rules that never matched: 1
      backups (rules line 2): shadowed, as when writes took trace line 2

    """
  with_tool(() => {
    write_file("rules", rules)
    expect run_command("--tick 4000000 rules -", input: rows) == CommandResult { stdout: expected }
  })
}

test "classes are ranked and folded by their waits for the tick" with scenarios {
  rules = """
    writes rate=1000 burst=1 per=tenant where opcode = "write"
    """
  rows = """
    {trace_header}
    100,write,4096,log
    2900000,write,4096,web
    2900000,write,4096,web
    3100000,write,4096,db
    3700000,write,4096,db
    """
  expected = """
    class                  admitted  refused  worst_wait_ns  worst_line
    writes                        5        0        4300000           6
      writes[tenant="db"]         2        0        4300000           6
      (2 more)                    3        0        1100000           4

    Submissions that passed unmetered: 0

    Rules that never matched: 0

    """
  with_tool(() => {
    write_file("rules", rules)
    expect run_command("--summary --top 1 --tick 4000000 rules -", input: rows)
      == CommandResult { stdout: expected }
  })
}
