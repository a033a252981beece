// The printed report, on drawn rules and traces.
import server/scenarios { CommandResult, run_command, write_file }
import ../bucket { Positive }
import ../main { refusal, with_tool }
import ../model { Row, Rule }
import ./report_reader { number, read_table, section }

fn run_on(rules: [Rule], rows: [Row], options: Str = "") -> CommandResult {
  write_file("rules", model.rules_text(rules))
  run_command("{options} rules -", input: model.trace_text(rows))
}

fn expect_modeled_report(rules: [Rule], rows: [Row], tick: Int?, top: Int? = none) {
  timer = tick.map(nanoseconds => "--tick {nanoseconds}") else ""
  entries = model.entries(rules, rows, tick else 1) catch late {
    expect run_on(rules, rows, timer) == refusal(
      1,
      "line {late.line} of the trace: this submission would be admitted after 2^63 - 1 ns",
    )
    return
  }

  for is_summary in [false, true] {
    detail = if is_summary { "--summary" } else { "" }
    fold = top.map(count => "--top {count}") else ""
    result = run_on(rules, rows, "{detail} {fold} {timer}")
    expect result.exit_code == 0 and result.stderr == ""
    expect result.stdout.lines().map(line => line.words().list().join(" "))
      == model.report(rules, entries, is_summary, top)
  }
}

test "the report and the summary are the model's, apart from padding" (
  rules: List<Rule>,
  rows: List<Row>,
  drawn_tick: Positive,
) with scenarios {
  with_tool(() => {
    for tick in [none, some(drawn_tick)] {
      expect_modeled_report(rules, rows, tick)

      // Small numbers make ties, and never run past the clock.
      expect_modeled_report(
        rules.map(rule => rule.small().coarse()),
        rows.map(row => row.small()),
        tick.map(model.small_tick),
      )
    }
  })
}

// Drawn filters share the rows out, so it takes one rule to make classes that compete for a place.
test "one rule's classes are reported as the model's are" (
  rule: Rule,
  rows: List<Row>,
  drawn_tick: Positive,
) with scenarios {
  with_tool(() => {
    only = Rule { ..rule.small().coarse(), condition: :anything }
    for top in [none, some(1), some(3)] {
      for tick in [none, some(model.small_tick(drawn_tick))] {
        expect_modeled_report([only], rows.map(row => row.small()), tick, top)
      }
    }
  })
}

// This asks no model. It checks that every row of the trace is listed once, in its turn, and no
// sooner than it arrived, and that the table agrees with the lists.
test "the printed counts, waits and lines read back, and keep the rules" (
  drawn_rules: List<Rule>,
  drawn_rows: List<Row>,
  drawn_tick: Positive,
) with scenarios {
  rules = drawn_rules.map(rule => rule.small().coarse())
  rows = drawn_rows.map(row => row.small())
  tick = each(1, model.small_tick(drawn_tick))
  with_tool(() => {
    printed = run_on(rules, rows, "--tick {tick}").stdout
    unmetered = section(printed, "Submissions that passed unmetered:")
    expect printed.contains("unmetered: {unmetered.size}\n")

    var reported = unmetered.map(words => number(words[1]))
    table = read_table(printed)
    expect table.map(row => row.name).filter(name => not name.contains("["))
      == List.filled_by(rules.size, i => "c{i}")

    for row in table {
      // A rule that has classes has no lists of its own.
      is_split = table.any(other => other.name.starts_with("{row.name}["))
      if is_split { continue }

      // Each of these is a line, an arrival, an admission and a wait.
      admitted = section(printed, "Admitted by {row.name}:")
        .filter(words => words[0] != "line")
        .map(words => words.map(number))
      refused = section(printed, "Refused by {row.name},").map(words => number(words[1]))
      expect row.admitted == admitted.size and row.refused == refused.size
      expect row.worst?.0 == admitted.map(cells => cells[3]).max()
      expect admitted.map(cells => cells[0]).is_sorted()
      expect admitted.map(cells => cells[2]).is_sorted()
      for cells in admitted {
        expect cells[1] == rows[cells[0] - 2].time
        expect cells[3] >= 0 and cells[2] == cells[1] + cells[3]
        expect cells[3] == 0 or cells[2] % tick == 0
      }

      reported += admitted.map(cells => cells[0]) + refused
    }

    expect reported.sorted() == List.filled_by(rows.size, at => at + 2)
  })
}

test "--tick 1 changes nothing" (rules: List<Rule>, rows: List<Row>) with scenarios {
  with_tool(() => {
    expect run_on(rules, rows, "--tick 1") == run_on(rules, rows)
  })
}

test "the printed rows under a rule add up to its row, with or without --top" (
  drawn_rules: List<Rule>,
  drawn_rows: List<Row>,
  top: u8?,
) with scenarios {
  rules = drawn_rules.map(rule => rule.small())
  options = top.map(count => "--top {1 + count % 4}") else ""
  with_tool(() => {
    table = read_table(run_on(rules, drawn_rows.map(row => row.small()), options).stdout)
    for i, rule in rules {
      at = table.find_where(row => row.name == "c{i}") else panic("every rule has a row")
      under = table[at + 1..(table.find_where(row => row.name == "c{i + 1}") else table.size)]
      if rule.per.is_empty() {
        expect under.is_empty()
        continue
      }

      expect table[at].admitted == under.sum(row => row.admitted)
      expect table[at].refused == under.sum(row => row.refused)
      expect table[at].worst
        == under.filter_map(row => row.worst).min_by(((wait, line)) => (-wait, line))
    }
  })
}
