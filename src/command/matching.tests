// Which submissions a rule takes, by what's written in its filter.
import server/scenarios { CommandResult, run_command, write_file }
import ../main { half_tagged, trace_header, with_tool }

test "!= null takes just the submissions whose cell isn't empty" with scenarios {
  expected = """
    class   admitted  refused  worst_wait_ns  worst_line
    tagged         2        0        1000000           5

    Admitted by tagged:
      line  arrival_ns  admitted_ns  wait_ns
         2           0            0        0
         5           0      1000000  1000000

    Submissions that passed unmetered: 2
      line 3, at 0 ns: opcode="flush" bytes=0
      line 4, at 0 ns: opcode="write" bytes=4096

    Rules that never matched: 0

    """
  with_tool(() => {
    write_file("rules", "tagged rate=1000 burst=1 where tenant != null\n")
    expect run_command("rules -", input: half_tagged) == CommandResult { stdout: expected }
  })
}

test "a long list can be in any order, and have repeats and decimals" with scenarios {
  names = List.filled_by(40, i => "\"t{(78 - 2 * i).zero_pad(2)}\"").join(", ")
  sizes = List.filled_by(40, i => "{512 * (i + 1)}").join(", ").replace("4096", "4096.0")
  rules = """
    gold rate=1000 burst=1 where tenant in ({names}, "t10", "db")
    odd rate=1000 burst=1 where bytes not in ({sizes})
    late rate=1000 burst=1 where tenant in ("zz", "t78", "t10")
    """
  rows = """
    {trace_header}
    0,write,512,t00
    0,write,512,t78
    0,write,100,t10
    0,write,4096,t11
    0,write,20480,DB
    0,write,512,
    0,write,513,t79
    0,write,1,db
    0,write,0,t1
    """
  expected = """
    class  admitted  refused  worst_wait_ns  worst_line
    gold          4        0        3000000           9
    odd           2        0        1000000          10
    late          0        0              -           -

    Submissions that passed unmetered: 3

    Rules that never matched: 1
      late (rules line 3): shadowed, as when gold took trace line 3

    """
  with_tool(() => {
    write_file("rules", rules)
    expect run_command("--summary rules -", input: rows) == CommandResult { stdout: expected }
  })
}

test "a name may be in any alphabet, and a comment may have what a rule can't" with scenarios {
  rules = """
    \u{feff}# was:\u{a0}tenant = "web "
    écritures rate=1000 burst=1 where tenant starts_with "web "
    quoted rate=1000 burst=1 where tenant = "say \\"hi\\""
    """
  rows = "{trace_header}\n0,write,1,web server\n0,write,1,web\n0,write,1,web cache\n"
    + `5,read,1,"say ""hi"""`
  expected = """
    class      admitted  refused  worst_wait_ns  worst_line
    écritures         2        0        1000000           4
    quoted            1        0              0           5

    Submissions that passed unmetered: 1

    Rules that never matched: 0

    """
  with_tool(() => {
    write_file("rules", rules)
    expect run_command("--summary rules -", input: rows) == CommandResult { stdout: expected }
  })
}

test "lists mix with other comparisons, in files whose lines end with CR LF" with scenarios {
  rules = `ahead rate=1000 burst=1 where opcode like "READ_%" and tenant not in ("db", "log")`
    + "\r\nweb rate=500 burst=1 where "
    + `tenant contains "WEB" or not (bytes in (0, 512) or bytes > 4096)`
    + "\r\n"
  rows = "\u{feff}{trace_header}\r\n0,readahead,512,\r\n0,ReadV,512,web\r\n0,readahead,512,db\r\n"
    + "0,read,512,my-web\r\n0,read,4096,db\r\n0,,1,\r\n0,read,8192,\r\n"
  expected = """
    class  admitted  refused  worst_wait_ns  worst_line
    ahead         2        0        1000000           3
    web           3        0        4000000           7

    Submissions that passed unmetered: 2

    Rules that never matched: 0

    """
  with_tool(() => {
    write_file("rules", rules)
    expect run_command("-s rules -", input: rows) == CommandResult { stdout: expected }
  })
}
