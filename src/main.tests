// These tests run the real main on a simulated machine.
import tasks
import server/scenarios { CommandResult, run_command, start_command, write_file }

const example_rules: Str = embed "../example/rules.txt"
pub const example_trace: Str = embed "../example/trace.csv"
const example_report: Str = embed "../example/report.txt"

// Runs a test's commands on a machine that starts with the example's files.
pub fn with_tool(scene: fn()) {
  scenarios.run(
    main,
    autostart: false,
    files: [("rules", example_rules), ("trace", example_trace)],
    scene,
  )
}

// The columns of most tests' traces.
pub const trace_header = "time_ns,opcode,bytes,tenant"

pub fn refusal(exit_code: u8, message: Str) -> CommandResult {
  CommandResult { exit_code, stderr: "opthrottle: {message}\n" }
}

test "the example's report, from a file or from standard input" with scenarios {
  with_tool(() => {
    expect run_command("rules trace") == CommandResult { stdout: example_report }
    expect run_command("rules -", input: example_trace) == CommandResult { stdout: example_report }
  })
}

test "a summary has the totals and the rules that never matched" with scenarios {
  expected = """
    class     admitted  refused  worst_wait_ns  worst_line
    urgent           1        0              0           6
    writes           2        1       62400000           5
    reads            3        0        3300000           9
    backups          0        0              -           -
    discards         0        0              -           -

    Submissions that passed unmetered: 1

    Rules that never matched: 2
      backups (rules line 5): shadowed, as when writes took trace line 4
      discards (rules line 6): no submission passes its filter

    """
  with_tool(() => {
    expect run_command("--summary rules trace") == CommandResult { stdout: expected }
  })
}

test "no rules and no submissions make an empty report" with scenarios {
  with_tool(() => {
    write_file("rules", "")
    expect run_command("rules -", input: "time_ns,bytes\n") == CommandResult {
      stdout: "class  admitted  refused  worst_wait_ns  worst_line\n\n"
        + "Submissions that passed unmetered: 0\n\nRules that never matched: 0\n",
    }
  })
}

test "a rule that only refused has still matched" with scenarios {
  with_tool(() => {
    write_file("rules", "a rate=1 burst=1 cost=bytes where true")
    expect run_command("rules -", input: "time_ns,bytes\n0,2\n").stdout
      .ends_with("Rules that never matched: 0\n")
  })
}

test "a cell can't add a line to the report or control the terminal" with scenarios {
  with_tool(() => {
    write_file("rules", "")
    expect run_command("rules -", input: "time_ns,bytes,tenant\n0,2,\"a\nb\u{1b}c\"\n").stdout
      .contains("  line 2, at 0 ns: bytes=2 tenant=\"a\u{fffd}b\u{fffd}c\"\n")
  })
}

test "a cell or a heading can't pass for two fields" with scenarios {
  with_tool(() => {
    write_file("rules", "")
    rows = "time_ns,bytes,opcode,cpu=1 path\n" + `0,2,"read"" tenant=""db",C:\`
    expect run_command("rules -", input: rows).stdout.lines()[3]
      == `  line 2, at 0 ns: bytes=2 opcode="read\" tenant=\"db" ` + "`cpu=1 path`=\"C:\\\\\""
  })
}

pub const half_tagged =
  "{trace_header}\n" + "0,write,4096,db\n0,flush,0,\n0,write,4096,\"\"\n0,write,4096,db\n"

test "!= null takes just the submissions whose cell isn't empty" with scenarios {
  expected = """
    class   admitted  refused  worst_wait_ns  worst_line
    tagged         2        0        1000000           5

    Admitted by tagged:
      line  arrival_ns  admitted_ns  wait_ns
         2           0            0        0
         5           0      1000000  1000000

    Submissions that passed unmetered: 2
      line 3, at 0 ns: opcode="flush" bytes=0
      line 4, at 0 ns: opcode="write" bytes=4096

    Rules that never matched: 0

    """
  with_tool(() => {
    write_file("rules", "tagged rate=1000 burst=1 where tenant != null\n")
    expect run_command("rules -", input: half_tagged) == CommandResult { stdout: expected }
  })
}

test "a reader that goes away ends the tool with 141" with scenarios {
  with_tool(() => {
    process = start_command("rules trace")
    process.close_output()
    expect process.wait_for_exit(1m) == 141
  })
}

// Changes one byte of a text, or cuts the text off there.
fn damaged(text: Str, position: u16, new_byte: u8?) -> Text {
  var bytes = copy text.bytes
  index = Int(position) % bytes.size
  if new_byte is some(byte) { bytes[index] = byte } else { bytes.truncate(index) }
  bytes.utf8_lossy()
}

test "damaged input doesn't hang or crash the program" (
  is_in_rules: Bool,
  position: u16,
  new_byte: u8?,
) {
  rules: Text = if is_in_rules { damaged(example_rules, position, new_byte) } else { example_rules }
  rows: Text = if is_in_rules { example_trace } else { damaged(example_trace, position, new_byte) }
  _ = tasks.isolated(limits: tasks.Limits { cpu: :total(1s), memory: 1 << 28 }, () => {
    finished = replay_texts(rules, rows, 1) catch _ { return }
    report.write(finished, :full, none, _ => {})
  })
}

// ## Characters that can't be seen

test "a name may be in any alphabet, and a comment may have what a rule can't" with scenarios {
  rules = """
    \u{feff}# was:\u{a0}tenant = "web "
    écritures rate=1000 burst=1 where tenant starts_with "web "
    quoted rate=1000 burst=1 where tenant = "say \\"hi\\""
    """
  rows = "{trace_header}\n0,write,1,web server\n0,write,1,web\n0,write,1,web cache\n"
    + `5,read,1,"say ""hi"""`
  expected = """
    class      admitted  refused  worst_wait_ns  worst_line
    écritures         2        0        1000000           4
    quoted            1        0              0           5

    Submissions that passed unmetered: 1

    Rules that never matched: 0

    """
  with_tool(() => {
    write_file("rules", rules)
    expect run_command("--summary rules -", input: rows) == CommandResult { stdout: expected }
  })
}

// ## Long lists

test "a long list can be in any order, and have repeats and decimals" with scenarios {
  names = List.filled_by(40, i => "\"t{(78 - 2 * i).zero_pad(2)}\"").join(", ")
  sizes = List.filled_by(40, i => "{512 * (i + 1)}").join(", ").replace("4096", "4096.0")
  rules = """
    gold rate=1000 burst=1 where tenant in ({names}, "t10", "db")
    odd rate=1000 burst=1 where bytes not in ({sizes})
    late rate=1000 burst=1 where tenant in ("zz", "t78", "t10")
    """
  rows = """
    {trace_header}
    0,write,512,t00
    0,write,512,t78
    0,write,100,t10
    0,write,4096,t11
    0,write,20480,DB
    0,write,512,
    0,write,513,t79
    0,write,1,db
    0,write,0,t1
    """
  expected = """
    class  admitted  refused  worst_wait_ns  worst_line
    gold          4        0        3000000           9
    odd           2        0        1000000          10
    late          0        0              -           -

    Submissions that passed unmetered: 3

    Rules that never matched: 1
      late (rules line 3): shadowed, as when gold took trace line 3

    """
  with_tool(() => {
    write_file("rules", rules)
    expect run_command("--summary rules -", input: rows) == CommandResult { stdout: expected }
  })
}

pub const two_tenants = "{trace_header}\n"
  + "0,write,4096,web\n0,write,4096,db\n0,write,4096,db\n0,write,4096,db\n5,read,512,db\n"

test "per= takes any column, and a name is written as in the unmetered list" with scenarios {
  name = "a[`x=\"y`=\"C:\\\\\u{fffd}\u{fffd}]\" time_ns=5 disk.id=null]"
  with_tool(() => {
    write_file(
      "rules",
      `a rate=1 burst=1 per=x="y,time_ns,disk.id where true` + "\nb rate=1 burst=1 where true",
    )
    rows = "time_ns,bytes,disk.id,\"x=\"\"y\"\n5,0,,\"C:\\\n\u{1b}]\"\n"
    printed = run_command("rules -", input: rows).stdout.lines()
    expect printed[2].starts_with("  {name}  ")
    expect printed.has("Admitted by {name}:")
    expect printed.has("  b (rules line 2): shadowed, as when {name} took trace line 2")
  })
}

test "an invisible mark in a class's name shows in the table, as it does in the lists"
    with scenarios {
  name = "a[tenant=\"db\u{fffd}\"]"
  with_tool(() => {
    write_file("rules", "a rate=1 burst=1 per=tenant where true")
    rows = "time_ns,bytes,tenant\n0,0,db\n0,0,db{each("\u{200e}", "\u{200f}", "\u{61c}")}\n"
    printed = run_command("rules -", input: rows).stdout.lines()
    expect printed.has("Admitted by {name}:")
    expect printed[3].starts_with("  {name}  ")
  })
}
