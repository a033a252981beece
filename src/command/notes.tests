// The notes below the table: about a row that spans lines, and about time going backward.
import server/scenarios { CommandResult, run_command, write_file }
import ../main { trace_header, with_tool }

test "two stray quotes get a note, before any other" with scenarios {
  rows = """
    {trace_header}
    9,write,1,"db"
    5,write,1,"a
    6,write,1,b
    7,write,1,c"
    9,write,1,"x
    y"

    """
  expected = """
    class   admitted  refused  worst_wait_ns  worst_line
    writes         3        0        2000000           6
    Note: a quoted cell has a line break, first in the row on trace line 3. The lines that it joins count as one row.
    Note: time goes backward in writes, first on trace line 3. Its submissions still leave in trace order.

    Admitted by writes:
      line  arrival_ns  admitted_ns  wait_ns
         2           9            9        0
         3           5      1000009  1000004
         6           9      2000009  2000000

    Submissions that passed unmetered: 0

    Rules that never matched: 0

    """
  with_tool(() => {
    write_file("rules", `writes rate=1000 burst=1 where opcode = "write"`)
    expect run_command("rules -", input: rows) == CommandResult { stdout: expected }
  })
}

test "a header that spans lines gets the note, even with no rows below it" with scenarios {
  rows = "\ntime_ns,bytes,\"ten\nant\"\n"
  expected = """
    class  admitted  refused  worst_wait_ns  worst_line
    all           0        0              -           -
    Note: a quoted cell has a line break, first in the row on trace line 2. The lines that it joins count as one row.

    Submissions that passed unmetered: 0

    Rules that never matched: 1
      all (rules line 1): no submission passes its filter

    """
  with_tool(() => {
    write_file("rules", "all rate=1 burst=1 per=bytes where true\n")
    expect run_command("rules -", input: rows) == CommandResult { stdout: expected }
  })
}

test "time that goes backward within a class is pointed out" with scenarios {
  with_tool(() => {
    write_file("rules", "a rate=1 burst=9 where bytes = 1\nb rate=1 burst=9 where true")
    result = run_command("rules -", input: "time_ns,bytes\n50,1\n10,2\n10,2\n20,1\n5,1\n")
    expect result.exit_code == 0
    expect result.stdout.starts_with(
      "class  admitted  refused  worst_wait_ns  worst_line\n"
        + "a             3        0             45           6\n"
        + "b             2        0              0           3\n"
        + "Note: time goes backward in a, first on trace line 5."
        + " Its submissions still leave in trace order.\n\n"
    )
  })
}

test "a refused submission's time doesn't count as going backward" with scenarios {
  with_tool(() => {
    write_file("rules", "a rate=1 burst=1 cost=bytes where true")
    result = run_command("rules -", input: "time_ns,bytes\n50,2\n20,1\n10,2\n")
    expect result.exit_code == 0 and not result.stdout.contains("Note:")
  })
}
