// These tests run the real main on a simulated machine.
import tasks
import server/scenarios { CommandResult, run_command, start_command, write_file }

const example_rules: Str = embed "../example/rules.txt"
const example_trace: Str = embed "../example/trace.csv"
const example_report: Str = embed "../example/report.txt"

// Runs a test's commands on a machine that starts with the example's files.
fn with_tool(scene: fn()) {
  scenarios.run(
    main,
    autostart: false,
    files: [("rules", example_rules), ("trace", example_trace)],
    scene,
  )
}

fn refusal(exit_code: u8, message: Str) -> CommandResult {
  CommandResult { exit_code, stderr: "opthrottle: {message}\n" }
}

test "the example's report, from a file or from standard input" with scenarios {
  with_tool(() => {
    expect run_command("rules trace") == CommandResult { stdout: example_report }
    expect run_command("rules -", input: example_trace) == CommandResult { stdout: example_report }
  })
}

test "a summary has the totals and the rules that never matched" with scenarios {
  expected = """
    class     admitted  refused  worst_wait_ns  worst_line
    urgent           1        0              0           6
    writes           2        1       62400000           5
    reads            3        0        3300000           9
    backups          0        0              -           -
    discards         0        0              -           -

    Submissions that passed unmetered: 1

    Rules that never matched: 2
      backups (rules line 5): shadowed, as when writes took trace line 4
      discards (rules line 6): no submission passes its filter

    """
  with_tool(() => {
    expect run_command("--summary rules trace") == CommandResult { stdout: expected }
  })
}

test "no rules and no submissions make an empty report" with scenarios {
  with_tool(() => {
    write_file("rules", "")
    expect run_command("rules -", input: "time_ns,bytes\n") == CommandResult {
      stdout: "class  admitted  refused  worst_wait_ns  worst_line\n\n"
        + "Submissions that passed unmetered: 0\n\nRules that never matched: 0\n",
    }
  })
}

test "a rule that only refused has still matched" with scenarios {
  with_tool(() => {
    write_file("rules", "a rate=1 burst=1 cost=bytes where true")
    expect run_command("rules -", input: "time_ns,bytes\n0,2\n").stdout
      .ends_with("Rules that never matched: 0\n")
  })
}

test "time that goes backward within a class is pointed out" with scenarios {
  with_tool(() => {
    write_file("rules", "a rate=1 burst=9 where bytes = 1\nb rate=1 burst=9 where true")
    result = run_command("rules -", input: "time_ns,bytes\n50,1\n10,2\n10,2\n20,1\n5,1\n")
    expect result.exit_code == 0
    expect result.stdout.starts_with(
      "class  admitted  refused  worst_wait_ns  worst_line\n"
        + "a             3        0             45           6\n"
        + "b             2        0              0           3\n"
        + "Note: time goes backward in a, first on trace line 5."
        + " Its submissions still leave in trace order.\n\n"
    )
  })
}

test "a cell can't add a line to the report or control the terminal" with scenarios {
  with_tool(() => {
    write_file("rules", "")
    expect run_command("rules -", input: "time_ns,bytes,tenant\n0,2,\"a\nb\u{1b}c\"\n").stdout
      .contains("  line 2, at 0 ns: bytes=2 tenant=\"a\u{fffd}b\u{fffd}c\"\n")
  })
}

test "a mistake in either file names its line, and prints no report" with scenarios {
  with_tool(() => {
    expect run_command("rules -", input: example_trace + "-5,read,1,1,web\n")
      == refusal(1, "line 10 of the trace: time_ns can't be empty or negative")
    expect run_command("rules -", input: "")
      == refusal(1, "line 1 of the trace: the header has no time_ns column")
    write_file("rules", "\na rate=1 where true")
    expect run_command("rules trace") == refusal(1, "line 2 of the rules: burst=N is missing")
    write_file("rules", "a rate=1 burst=1 where tenant = 7")
    expect run_command("rules trace")
      == refusal(1, "line 1 of the rules: can't compare the text column tenant with a number")
  })
}

test "a wrong command line or an unreadable file exits with 2" with scenarios {
  with_tool(() => {
    expect run_command("rules").exit_code == 2
    expect run_command("x trace") == refusal(2, "\"x\": no such file or folder")
    write_file("binary", [u8(0xff)])
    expect run_command("rules binary") == refusal(2, "binary isn't UTF-8 text")
    expect run_command("--help").stdout.contains("usage")
  })
}

test "a reader that goes away ends the tool with 141" with scenarios {
  with_tool(() => {
    process = start_command("rules trace")
    process.close_output()
    expect process.wait_for_exit(1m) == 141
  })
}

// Changes one byte of a text, or cuts the text off there.
fn damaged(text: Str, position: u16, new_byte: u8?) -> Text {
  var bytes = copy text.bytes
  index = Int(position) % bytes.size
  if new_byte is some(byte) { bytes[index] = byte } else { bytes.truncate(index) }
  bytes.utf8_lossy()
}

test "damaged input doesn't hang or crash the program" (
  is_in_rules: Bool,
  position: u16,
  new_byte: u8?,
) {
  rules: Text = if is_in_rules { damaged(example_rules, position, new_byte) } else { example_rules }
  rows: Text = if is_in_rules { example_trace } else { damaged(example_trace, position, new_byte) }
  _ = tasks.isolated(limits: tasks.Limits { cpu: :total(1s), memory: 1 << 28 }, () => {
    finished = replay_texts(rules, rows) catch _ { return }
    report.write(finished, :full, _ => {})
  })
}
