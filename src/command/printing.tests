// The parts of the report, and how it shows text that came from the trace.
import server/scenarios { CommandResult, run_command, write_file }
import ../main { with_tool }

// ## The parts of the report

test "a summary has the totals and the rules that never matched" with scenarios {
  expected = """
    class     admitted  refused  worst_wait_ns  worst_line
    urgent           1        0              0           6
    writes           2        1       62400000           5
    reads            3        0        3300000           9
    backups          0        0              -           -
    discards         0        0              -           -

    Submissions that passed unmetered: 1

    Rules that never matched: 2
      backups (rules line 5): shadowed, as when writes took trace line 4
      discards (rules line 6): no submission passes its filter

    """
  with_tool(() => {
    expect run_command("--summary rules trace") == CommandResult { stdout: expected }
  })
}

test "no rules and no submissions make an empty report" with scenarios {
  with_tool(() => {
    write_file("rules", "")
    expect run_command("rules -", input: "time_ns,bytes\n") == CommandResult {
      stdout: "class  admitted  refused  worst_wait_ns  worst_line\n\n"
        + "Submissions that passed unmetered: 0\n\nRules that never matched: 0\n",
    }
  })
}

test "a rule that only refused has still matched" with scenarios {
  with_tool(() => {
    write_file("rules", "a rate=1 burst=1 cost=bytes where true")
    expect run_command("rules -", input: "time_ns,bytes\n0,2\n").stdout
      .ends_with("Rules that never matched: 0\n")
  })
}

// ## Text from the trace

test "a cell can't add a line to the report or control the terminal" with scenarios {
  with_tool(() => {
    write_file("rules", "")
    expect run_command("rules -", input: "time_ns,bytes,tenant\n0,2,\"a\nb\u{1b}c\"\n").stdout
      .contains("  line 2, at 0 ns: bytes=2 tenant=\"a\u{fffd}b\u{fffd}c\"\n")
  })
}

test "a cell or a heading can't pass for two fields" with scenarios {
  with_tool(() => {
    write_file("rules", "")
    rows = "time_ns,bytes,opcode,cpu=1 path\n" + `0,2,"read"" tenant=""db",C:\`
    expect run_command("rules -", input: rows).stdout.lines()[3]
      == `  line 2, at 0 ns: bytes=2 opcode="read\" tenant=\"db" ` + "`cpu=1 path`=\"C:\\\\\""
  })
}

test "per= takes any column, and a name is written as in the unmetered list" with scenarios {
  name = "a[`x=\"y`=\"C:\\\\\u{fffd}\u{fffd}]\" time_ns=5 disk.id=null]"
  with_tool(() => {
    write_file(
      "rules",
      `a rate=1 burst=1 per=x="y,time_ns,disk.id where true` + "\nb rate=1 burst=1 where true",
    )
    rows = "time_ns,bytes,disk.id,\"x=\"\"y\"\n5,0,,\"C:\\\n\u{1b}]\"\n"
    printed = run_command("rules -", input: rows).stdout.lines()
    expect printed[2].starts_with("  {name}  ")
    expect printed.has("Admitted by {name}:")
    expect printed.has("  b (rules line 2): shadowed, as when {name} took trace line 2")
  })
}

test "an invisible mark in a class's name shows in the table, as it does in the lists"
    with scenarios {
  name = "a[tenant=\"db\u{fffd}\"]"
  with_tool(() => {
    write_file("rules", "a rate=1 burst=1 per=tenant where true")
    rows = "time_ns,bytes,tenant\n0,0,db\n0,0,db{each("\u{200e}", "\u{200f}", "\u{61c}")}\n"
    printed = run_command("rules -", input: rows).stdout.lines()
    expect printed.has("Admitted by {name}:")
    expect printed[3].starts_with("  {name}  ")
  })
}
