// The parts of the report, and how it shows text that came from either file.
import server/scenarios { CommandResult, run_command, write_file }
import ../main { trace_header, with_tool }

// ## The parts of the report

test "a summary has the totals and the rules that never matched" with scenarios {
  expected = """
    class     admitted  refused  worst_wait_ns  worst_line
    urgent           1        0              0           6
    writes           2        1       62400000           5
    reads            3        0        3300000           9
    backups          0        0              -           -
    discards         0        0              -           -

    Submissions that passed unmetered: 1

    Rules that never matched: 2
      backups (rules line 5): shadowed, as when writes took trace line 4
      discards (rules line 6): no submission passes its filter

    """
  with_tool(() => {
    expect run_command("--summary rules trace") == CommandResult { stdout: expected }
  })
}

test "no rules and no submissions make an empty report" with scenarios {
  with_tool(() => {
    write_file("rules", "")
    expect run_command("rules -", input: "time_ns,bytes\n") == CommandResult {
      stdout: "class  admitted  refused  worst_wait_ns  worst_line\n\n"
        + "Submissions that passed unmetered: 0\n\nRules that never matched: 0\n",
    }
  })
}

test "a rule that only refused has still matched" with scenarios {
  with_tool(() => {
    write_file("rules", "a rate=1 burst=1 cost=bytes where true")
    expect run_command("rules -", input: "time_ns,bytes\n0,2\n").stdout
      .ends_with("Rules that never matched: 0\n")
  })
}

// ## Text from either file

test "a cell can't add a line to the report or control the terminal" with scenarios {
  with_tool(() => {
    write_file("rules", "")
    expect run_command("rules -", input: "time_ns,bytes,tenant\n0,2,\"a\nb\u{1b}c\"\n").stdout
      .contains("  line 2, at 0 ns: bytes=2 tenant=\"a\u{fffd}b\u{fffd}c\"\n")
  })
}

test "a cell or a heading can't pass for two fields" with scenarios {
  with_tool(() => {
    write_file("rules", "")
    rows = "time_ns,bytes,opcode,cpu=1 path\n" + `0,2,"read"" tenant=""db",C:\`
    expect run_command("rules -", input: rows).stdout.lines()[3]
      == `  line 2, at 0 ns: bytes=2 opcode="read\" tenant=\"db" ` + "`cpu=1 path`=\"C:\\\\\""
  })
}

test "per= takes any column, and a name is written as in the unmetered list" with scenarios {
  name = "a[`x=\"y`=\"C:\\\\\u{fffd}\u{fffd}]\" time_ns=5 disk.id=null]"
  with_tool(() => {
    write_file(
      "rules",
      `a rate=1 burst=1 per=x="y,time_ns,disk.id where true` + "\nb rate=1 burst=1 where true",
    )
    rows = "time_ns,bytes,disk.id,\"x=\"\"y\"\n5,0,,\"C:\\\n\u{1b}]\"\n"
    printed = run_command("rules -", input: rows).stdout.lines()
    expect printed[2].starts_with("  {name}  ")
    expect printed.has("Admitted by {name}:")
    expect printed.has("  b (rules line 2): shadowed, as when {name} took trace line 2")
  })
}

test "an invisible mark in a class's name shows in the table, as it does in the lists"
    with scenarios {
  name = "a[tenant=\"db\u{fffd}\"]"
  with_tool(() => {
    write_file("rules", "a rate=1 burst=1 per=tenant where true")
    rows = "time_ns,bytes,tenant\n0,0,db\n0,0,db{each("\u{200e}", "\u{200f}", "\u{61c}")}\n"
    printed = run_command("rules -", input: rows).stdout.lines()
    expect printed.has("Admitted by {name}:")
    expect printed[3].starts_with("  {name}  ")
  })
}

test "a class's name and the unmetered list write a cell alike, unless it's empty" with scenarios {
  rows = "time_ns,opcode,bytes,cpu=id:int,path\n"
    + `0,write,512,07,"C:\""a"""`
    + "\n0,write,512,,\n"
    + `1,read,512,07,"C:\""a"""`
    + "\n2,read,512,,\n"
  expected = """
    class                             admitted  refused  worst_wait_ns  worst_line
    w                                        2        0              0           2
      w[`cpu=id`=7 path="C:\\\\\\"a\\""]         1        0              0           2
      w[`cpu=id`=null path=null]             1        0              0           3

    Admitted by w[`cpu=id`=7 path="C:\\\\\\"a\\""]:
      line  arrival_ns  admitted_ns  wait_ns
         2           0            0        0

    Admitted by w[`cpu=id`=null path=null]:
      line  arrival_ns  admitted_ns  wait_ns
         3           0            0        0

    Submissions that passed unmetered: 2
      line 4, at 1 ns: opcode="read" bytes=512 `cpu=id`=7 path="C:\\\\\\"a\\""
      line 5, at 2 ns: opcode="read" bytes=512

    Rules that never matched: 0

    """
  with_tool(() => {
    write_file("rules", `w rate=1000 burst=1 per=cpu=id,path where opcode = "write"`)
    expect run_command("rules -", input: rows) == CommandResult { stdout: expected }
  })
}

test "a control character is replaced in every part of the report" with scenarios {
  rules = """
    w rate=1000 burst=10 cost=bytes per=tenant where opcode = "write"
    late rate=1 burst=1 where bytes = 11
    """
  rows = """
    {trace_header}
    9,write,10,d\u{1b}b
    5,write,1,d\u{1b}b
    9,write,11,d\u{1b}b
    9,read,1,d\u{1b}b
    """
  expected = """
    class              admitted  refused  worst_wait_ns  worst_line
    w                         2        1        1000004           3
      w[tenant="d\u{fffd}b"]         2        1        1000004           3
    late                      0        0              -           -
    Note: time goes backward in w[tenant="d\u{fffd}b"], first on trace line 3. Its submissions still leave in trace order.

    Admitted by w[tenant="d\u{fffd}b"]:
      line  arrival_ns  admitted_ns  wait_ns
         2           9            9        0
         3           5      1000009  1000004

    Refused by w[tenant="d\u{fffd}b"], as larger than its burst of 10:
      line 4, at 9 ns: bytes=11

    Submissions that passed unmetered: 1
      line 5, at 9 ns: opcode="read" bytes=1 tenant="d\u{fffd}b"

    Rules that never matched: 1
      late (rules line 2): shadowed, as when w[tenant="d\u{fffd}b"] took trace line 4

    """
  with_tool(() => {
    write_file("rules", rules)
    expect run_command("rules -", input: rows) == CommandResult { stdout: expected }
  })
}

// A name may have this private-use character, which Stet's libraries count as unsafe to print.
test "a rule's name is made safe to print too" with scenarios {
  with_tool(() => {
    write_file(
      "rules",
      "a\u{10fe80} rate=1 burst=1 where true\nb\u{10fe80} rate=1 burst=1 where true",
    )
    printed = run_command("rules -", input: "time_ns,bytes\n5,1\n0,1\n").stdout
    expect printed.contains("\nAdmitted by a\u{fffd}:\n")
    expect printed.contains("  b\u{fffd} (rules line 2): shadowed, as when a\u{fffd} took")
    expect not printed.contains("\u{10fe80}")
  })
}
