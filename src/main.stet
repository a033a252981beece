// opthrottle [--summary] [--top N] [--tick N] RULES TRACE
//
// Reads both files, checks the rules, replays the trace against the rules, and prints the report.
import cli
import io
import system
import ./bucket { Positive }
import ./input { BadLine }
import ./replay
import ./report { Findings }
import ./rules
import ./submissions { Trace, any_row_spans_lines, rows_of }
import ./validate

// Replays a trace of I/O submissions against class rules, and reports how long each one waits.
data Options {
  rules: cli.File,        // lines of NAME rate=N burst=N [cost=bytes] [per=COLUMNS] where FILTER
  trace: cli.FileOrDash,  // CSV with time_ns, bytes and other columns, or - for standard input
  summary: Bool,          // leave out the lines about single submissions
  top: Positive?,         // show only N of each per= rule's classes in the table, and fold the rest
  tick: Positive = 1,     // let waiting submissions leave only on a tick, every N ns from time 0
}

Options is cli.Cli {
  rules as "RULES",
  trace as "TRACE",
  summary as "-s --summary",
  top as "--top N",
  tick as "--tick N"
}

type Failure = bad_rules(BadLine) | bad_trace(BadLine) | read_failed(Text) | write_failed(Text)

fn replay_texts(rules_text: Str, trace_text: Str, tick: Positive) -> Findings {
  // Every row of the trace is replayed, against the rules as they were read.
  claim if succeeds {
    result.replay.is_replay_of(
      rules.parse(rules_text),
      Trace.open(trace_text).columns,
      rows_of(trace_text),
    )
  }

  // It's replayed with this tick.
  claim if succeeds { result.replay.tick == tick }

  // It knows of a row that spans lines if and only if the header or a row does.
  claim if succeeds {
    (result.first_spanning_row is not none) == any_row_spans_lines(trace_text)
  }

  // A `per=` with a column that the trace lacks never gets as far as a report.
  claim if succeeds {
    every rule in result.replay.rules, name in rule.per { Trace.open(trace_text).columns.has(name) }
  }

  // Nor does a rule whose name has an invisible character.
  claim if succeeds {
    every rule in result.replay.rules { rules.is_all_visible(rule.name) }
  }

  // A filter with an empty text in it never gets as far as a report.
  claim if succeeds {
    every rule in result.replay.rules { not validate.has_empty_text(rule.matcher.filter) }
  }

  // Nor does one that tests for equality with a text that begins or ends with a space or a tab.
  claim if succeeds {
    every rule in result.replay.rules { not validate.equates_padded_text(rule.matcher.filter) }
  }

  // A replay would panic at a rule that doesn't fit the trace, so the check comes first.
  claim before replay.run(replayed, _, _) { validate.check(replayed, _) returned _ }

  all = rules.parse(rules_text) catch e { fail Failure.bad_rules(e) }
  var recorded = Trace.open(trace_text) catch e { fail Failure.bad_trace(e) }
  validate.check(all, recorded.columns) catch e { fail Failure.bad_rules(e) }
  finished = replay.run(all, tick, edit recorded) catch e { fail Failure.bad_trace(e) }
  Findings { replay: finished, first_spanning_row: recorded.first_spanning_row }
}

data Contents { name: Text, bytes: List<u8> }

// Reads standard input if there's no path.
fn read_file(path: Path?) -> Contents {
  reader = io.reader_or_stdin(path) catch e { fail Failure.read_failed("{e}") }
  name = copy reader.name
  bytes = reader.read_all() catch e { fail Failure.read_failed("{e}") }
  Contents { name, bytes }
}

fn Contents.text(self) -> Str {
  input.decode(@bytes) catch e {
    fail Failure.read_failed("{@name} isn't UTF-8 text, first on line {e.line}")
  }
}

fn run(options: Options) {
  // A report is only ever of a whole replay, so a mistake in either file prints none.
  claim before report.write(reported, _, _, _) {
    last replay_texts returned whole and identical(whole, reported)
  }

  // It has the tick that was asked for.
  claim before report.write(reported, _, _, _) { reported.replay.tick == options.tick }

  findings = replay_texts(
    read_file(options.rules.path()).text(),
    read_file(options.trace.path()).text(),
    options.tick,
  )
  detail: report.Detail = if options.summary { :summary } else { :full }
  io.with_stdout(
    add => report.write(findings, detail, options.top, line => add("{line}\n"))
  ) catch e {
    fail Failure.write_failed("the report is incomplete: {e}")
  }
}

// Prints the message on standard error, with any control characters escaped, and returns the code.
fn report_error(exit_code: u8, message: Str) -> u8 {
  io.report(exit_code, "opthrottle: {system.unquoted_line(message)}")
}

fn main() -> u8 {
  options = cli.read<Options>("opthrottle") catch e { return cli.report(e) }
  run(options) catch failure {
    return match failure {
      :bad_rules(bad) => report_error(1, "line {bad.line} of the rules: {bad.message}")
      :bad_trace(bad) => report_error(1, "line {bad.line} of the trace: {bad.message}")
      :read_failed(message) => report_error(2, message)
      :write_failed(message) => report_error(3, message)
    }
  }

  0
}
