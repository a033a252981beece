// These tests run the real main on a simulated machine. This file has the helpers for that, and
// tests the streams and damaged input. The other tests are in command/, filed by subject: those in
// a `drawn_` file generate their input, and the rest are worked examples.
import tasks
import server/scenarios { CommandResult, run_command, start_command, write_file }

const example_rules: Str = embed "../example/rules.txt"
pub const example_trace: Str = embed "../example/trace.csv"
const example_report: Str = embed "../example/report.txt"

// Runs a test's commands on a machine that starts with the example's files.
pub fn with_tool(scene: fn()) {
  scenarios.run(
    main,
    autostart: false,
    files: [("rules", example_rules), ("trace", example_trace)],
    scene,
  )
}

// The columns of most tests' traces.
pub const trace_header = "time_ns,opcode,bytes,tenant"

// Lines 3 and 4 have no tenant.
pub const half_tagged =
  "{trace_header}\n0,write,4096,db\n0,flush,0,\n0,write,4096,\"\"\n0,write,4096,db\n"

// web sends one write, and db sends three writes and a read.
pub const two_tenants = "{trace_header}\n"
  + "0,write,4096,web\n0,write,4096,db\n0,write,4096,db\n0,write,4096,db\n5,read,512,db\n"

pub fn refusal(exit_code: u8, message: Str) -> CommandResult {
  CommandResult { exit_code, stderr: "opthrottle: {message}\n" }
}

test "the example's report, from a file or from standard input" with scenarios {
  with_tool(() => {
    expect run_command("rules trace") == CommandResult { stdout: example_report }
    expect run_command("rules -", input: example_trace) == CommandResult { stdout: example_report }
  })
}

test "a reader that goes away ends the tool with 141" with scenarios {
  with_tool(() => {
    process = start_command("rules trace")
    process.close_output()
    expect process.wait_for_exit(1m) == 141
  })
}

// Changes one byte of a text, or cuts the text off there.
fn damaged(text: Str, position: u16, new_byte: u8?) -> Text {
  var bytes = copy text.bytes
  index = Int(position) % bytes.size
  if new_byte is some(byte) { bytes[index] = byte } else { bytes.truncate(index) }
  bytes.utf8_lossy()
}

test "damaged input doesn't hang or crash the program" (
  is_in_rules: Bool,
  position: u16,
  new_byte: u8?,
) {
  rules: Text = if is_in_rules { damaged(example_rules, position, new_byte) } else { example_rules }
  rows: Text = if is_in_rules { example_trace } else { damaged(example_trace, position, new_byte) }
  _ = tasks.isolated(limits: tasks.Limits { cpu: :total(1s), memory: 1 << 28 }, () => {
    findings = replay_texts(rules, rows, 1) catch _ { return }
    report.write(findings, :full, none, _ => {})
  })
}
