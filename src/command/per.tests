// Rules with `per=`, which have a class for each value, and `--top`, which folds their rows.
import server/scenarios { CommandResult, run_command, write_file }
import ../main { trace_header, two_tenants, with_tool }

// ## A class for each value

test "each tenant has its own bucket, row and list" with scenarios {
  rules = """
    writes rate=1000 burst=1 per=tenant where opcode = "write"
    """
  expected = """
    class                   admitted  refused  worst_wait_ns  worst_line
    writes                         4        0        2000000           5
      writes[tenant="db"]          3        0        2000000           5
      writes[tenant="web"]         1        0              0           2

    Admitted by writes[tenant="db"]:
      line  arrival_ns  admitted_ns  wait_ns
         3           0            0        0
         4           0      1000000  1000000
         5           0      2000000  2000000

    Admitted by writes[tenant="web"]:
      line  arrival_ns  admitted_ns  wait_ns
         2           0            0        0

    Submissions that passed unmetered: 1
      line 6, at 5 ns: opcode="read" bytes=512 tenant="db"

    Rules that never matched: 0

    """
  with_tool(() => {
    write_file("rules", rules)
    expect run_command("rules -", input: two_tenants) == CommandResult { stdout: expected }
  })
}

test "values are equal as they are for a filter, and an empty cell is one too" with scenarios {
  rules = """
    all per=tenant,queue rate=1000 burst=1 where true
    """
  rows = """
    time_ns,bytes,queue:int,tenant
    0,1,7,db
    0,1,7,DB
    0,1,07, db 
    0,1,,db
    0,1,7,
    0,1,7,null
    0,1,7,""
    0,1,7,
    0,1,-1,"say ""hi"""
    """
  expected = """
    class                                admitted  refused  worst_wait_ns  worst_line
    all                                         9        0        2000000           9
      all[tenant=null queue=7]                  3        0        2000000           9
      all[tenant="db" queue=7]                  2        0        1000000           4
      all[tenant="DB" queue=7]                  1        0              0           3
      all[tenant="db" queue=null]               1        0              0           5
      all[tenant="null" queue=7]                1        0              0           7
      all[tenant="say \\"hi\\"" queue=-1]         1        0              0          10

    Submissions that passed unmetered: 0

    Rules that never matched: 0

    """
  with_tool(() => {
    write_file("rules", rules)
    expect run_command("--summary rules -", input: rows) == CommandResult { stdout: expected }
  })
}

test "each class has its own note and refusals, in the table's order" with scenarios {
  rules = """
    w rate=1000 burst=100 cost=bytes per=tenant where opcode = "write"
    """
  rows = """
    {trace_header}
    0,write,101,big
    0,write,500,b
    900,write,100,a
    400,write,100,b
    1000,write,50,c
    700,write,0,c
    900,write,10,a
    """
  expected = """
    class              admitted  refused  worst_wait_ns  worst_line
    w                         5        2       10000000           8
      w[tenant="a"]           2        0       10000000           8
      w[tenant="c"]           2        0            300           7
      w[tenant="b"]           1        1              0           5
      w[tenant="big"]         0        1              -           -
    Note: time goes backward in w[tenant="c"], first on trace line 7. Its submissions still leave in trace order.

    Admitted by w[tenant="a"]:
      line  arrival_ns  admitted_ns   wait_ns
         4         900          900         0
         8         900     10000900  10000000

    Admitted by w[tenant="c"]:
      line  arrival_ns  admitted_ns  wait_ns
         6        1000         1000        0
         7         700         1000      300

    Admitted by w[tenant="b"]:
      line  arrival_ns  admitted_ns  wait_ns
         5         400          400        0

    Refused by w[tenant="b"], as larger than its burst of 100:
      line 3, at 0 ns: bytes=500

    Refused by w[tenant="big"], as larger than its burst of 100:
      line 2, at 0 ns: bytes=101

    Submissions that passed unmetered: 0

    Rules that never matched: 0

    """
  with_tool(() => {
    write_file("rules", rules)
    expect run_command("rules -", input: rows) == CommandResult { stdout: expected }
  })
}

test "a shadowed rule names the class that took its submission" with scenarios {
  rules = """
    writes rate=1000 burst=1 per=tenant where opcode = "write"
    db rate=1 burst=1 per=opcode where opcode = "write" and tenant = "db"
    trims rate=1 burst=1 per=tenant where opcode = "discard"
    """
  expected = """
    class                   admitted  refused  worst_wait_ns  worst_line
    writes                         4        0        2000000           5
      writes[tenant="db"]          3        0        2000000           5
      writes[tenant="web"]         1        0              0           2
    db                             0        0              -           -
    trims                          0        0              -           -

    Submissions that passed unmetered: 1

    Rules that never matched: 2
      db (rules line 2): shadowed, as when writes[tenant="db"] took trace line 3
      trims (rules line 3): no submission passes its filter

    """
  with_tool(() => {
    write_file("rules", rules)
    expect run_command("--summary rules -", input: two_tenants)
      == CommandResult { stdout: expected }
  })
}

// ## Folding the table

test "--top folds the other classes of each rule into one row" with scenarios {
  rules = """
    urgent rate=1 burst=1 where priority = 0
    w rate=1000 burst=10 cost=bytes per=tenant where opcode = "write"
    r rate=1 burst=1 per=tenant where opcode = "read"
    """
  rows = """
    time_ns,opcode,bytes,priority,tenant
    0,write,10,4,a
    0,write,10,4,b
    0,write,10,4,c
    0,write,5,4,c
    0,write,5,4,b
    0,write,5,4,a
    0,write,11,4,d
    0,write,10,0,a
    0,read,1,4,a
    """
  expected = """
    class            admitted  refused  worst_wait_ns  worst_line
    urgent                  1        0              0           9
    w                       6        1        5000000           5
      w[tenant="a"]         2        0        5000000           7
      (3 more)              4        1        5000000           5
    r                       1        0              0          10
      r[tenant="a"]         1        0              0          10

    Submissions that passed unmetered: 0

    Rules that never matched: 0

    """
  with_tool(() => {
    write_file("rules", rules)
    expect run_command("--summary --top 1 rules -", input: rows)
      == CommandResult { stdout: expected }
  })
}

test "--top changes only the table" with scenarios {
  rules = """
    writes rate=1000 burst=1 per=tenant where opcode = "write"
    """
  rows = """
    {trace_header}
    0,write,1,db
    0,write,1,db
    10,write,1,web
    """
  expected = """
    class                  admitted  refused  worst_wait_ns  worst_line
    writes                        3        0        1000000           3
      writes[tenant="db"]         2        0        1000000           3
      (1 more)                    1        0              0           4

    Admitted by writes[tenant="db"]:
      line  arrival_ns  admitted_ns  wait_ns
         2           0            0        0
         3           0      1000000  1000000

    Admitted by writes[tenant="web"]:
      line  arrival_ns  admitted_ns  wait_ns
         4          10           10        0

    Submissions that passed unmetered: 0

    Rules that never matched: 0

    """
  with_tool(() => {
    write_file("rules", rules)
    expect run_command("--top 1 rules -", input: rows) == CommandResult { stdout: expected }
  })
}

test "--top folds nothing if there are no more classes than it keeps" with scenarios {
  with_tool(() => {
    write_file("rules", "a rate=1 burst=1 per=tenant where true")
    expect run_command("--top {each(2, 3, Int.max_value())} rules -", input: two_tenants)
      == run_command("rules -", input: two_tenants)
  })
}
