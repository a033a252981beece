// What the command refuses, and the message and the exit code that it gives.
import server/scenarios { run_command, write_file }
import ../main { example_trace, half_tagged, refusal, trace_header, two_tenants, with_tool }

// ## The command line and the files

test "a wrong command line or an unreadable file exits with 2" with scenarios {
  with_tool(() => {
    expect run_command("rules").exit_code == 2
    expect run_command("x trace") == refusal(2, "\"x\": no such file or folder")
    write_file("binary", [u8(0xff)])
    expect run_command("rules binary") == refusal(2, "binary isn't UTF-8 text, first on line 1")
    expect run_command("--help").stdout.contains("usage")
  })
}

test "--top takes a whole number, at least 1" with scenarios {
  with_tool(() => {
    result = run_command(
      each(
        "--top 0 rules trace",
        "--top -1 rules trace",
        "--top 1.5 rules trace",
        "--top all rules trace",
        "--top= rules trace",
        "rules trace --top",
      )
    )
    expect result.exit_code == 2 and result.stdout == "" and result.stderr.contains("--top")
  })
}

test "--tick takes a whole number from 1 to 2^63 - 1, with no unit" with scenarios {
  with_tool(() => {
    wrong = each("0", "-1", "4ms", "1.5", "4e6", "4_000", "9223372036854775808", "")
    for line in ["rules trace --tick {wrong}", "--tick={wrong} rules trace"] {
      result = run_command(line)
      expect result.exit_code == 2 and result.stdout == "" and result.stderr.contains("--tick")
    }

    expect run_command("--help").stdout.contains("--tick N")
  })
}

test "a file that isn't UTF-8 is refused, with the line of its first bad byte" with scenarios {
  rows = concat(["time_ns,bytes,tenant\n0,0,café\n0,0,caf", [u8(0xe9)], "\n0,0,", [u8(0xff)]])
  with_tool(() => {
    write_file("trace.csv", rows)
    expect run_command("rules trace.csv")
      == refusal(2, "trace.csv isn't UTF-8 text, first on line 3")
    write_file("trace.csv", concat(["time_ns,bytes,tenant\r\n0,0,\"a\n\nb", [u8(0xe2), 0x82]]))
    expect run_command("rules trace.csv")
      == refusal(2, "trace.csv isn't UTF-8 text, first on line 4")

    // The rules are refused before the trace is opened.
    write_file("rules", concat(["\n# caf", [u8(0xe9)], "\n"]))
    expect run_command("rules missing") == refusal(2, "rules isn't UTF-8 text, first on line 2")
  })
}

test "a mistake in either file names its line, and prints no report" with scenarios {
  with_tool(() => {
    expect run_command("rules -", input: example_trace + "-5,read,1,1,web\n")
      == refusal(1, "line 10 of the trace: time_ns can't be empty or negative")
    expect run_command("rules -", input: "")
      == refusal(1, "line 1 of the trace: the header has no time_ns column")
    write_file("rules", "\na rate=1 where true")
    expect run_command("rules trace") == refusal(1, "line 2 of the rules: burst=N is missing")
    write_file("rules", "a rate=1 burst=1 where tenant = 7")
    expect run_command("rules trace")
      == refusal(1, "line 1 of the rules: can't compare the text column tenant with a number")
  })
}

// ## The rules

const two_writes = "{trace_header}\n0,write,1,db\n0,write,1,db\n"

test "a rule's name can't have an invisible character" with scenarios {
  message = "a rule's name has the invisible character"
  with_tool(() => {
    write_file("trace", two_writes)
    write_file(
      "rules",
      "reads rate=1000 burst=1 where opcode = \"read\"\n"
        + "\u{feff}#old rate=1 burst=1 where true\n"
        + "writes rate=1000 burst=1 where opcode = \"write\"\n",
    )
    expect run_command("--summary rules trace")
      == refusal(1, "line 2 of the rules: {message} U+FEFF")
    write_file("rules", "\u{a0}# pasted from the wiki\nwrites rate=1000 burst=1 where true\n")
    expect run_command("--summary rules trace")
      == refusal(1, "line 1 of the rules: {message} U+00A0")
    write_file("rules", "a rate=1 burst=1 where false\na\u{200e} rate=1 burst=1 where true\n")
    expect run_command("rules trace") == refusal(1, "line 2 of the rules: {message} U+200E")
  })
}

test "a per= column that the trace lacks is a mistake, even if nothing reaches it" with scenarios {
  with_tool(() => {
    write_file(
      "rules",
      "all rate=1 burst=1 where true\nrest rate=1 burst=1 per=tenant,cgroup where true\n",
    )
    expect run_command("rules -", input: two_tenants)
      == refusal(1, "line 2 of the rules: in per=, the trace has no cgroup column")
    write_file("rules", "all rate=1 burst=1 per=queue:int where true\n")
    expect run_command("rules -", input: "time_ns,bytes,queue:int\n")
      == refusal(1, "line 1 of the rules: in per=, the trace has no queue:int column")
  })
}

// ## Their filters

test "an empty text in a filter is a mistake, even if no submission would reach it" with scenarios {
  message = "no cell is an empty text. Match an empty cell with = null"
  with_tool(() => {
    write_file("trace", half_tagged)
    write_file("rules", `tagged rate=1000 burst=1 where tenant != ""`)
    expect run_command("rules trace") == refusal(1, "line 1 of the rules: {message}")
    write_file("rules", `a rate=1 burst=1 where "" = tenant`)
    expect run_command("--summary rules trace") == refusal(1, "line 1 of the rules: {message}")
    write_file(
      "rules",
      "# nothing gets past all\nall rate=1 burst=1 where true\n"
        + `rest rate=1 burst=1 where not (bytes > 0 or tenant in ("db", ''))`,
    )
    expect run_command("rules -", input: "{trace_header}\n")
      == refusal(1, "line 3 of the rules: {message}")
  })
}

test "a text that's tested for equality can't begin or end with a space" with scenarios {
  message = "no cell begins or ends with a space. Take it out of the text"
  rows = "{trace_header}\n0,write,1,\"web \"\n0,write,1,web\n0,write,1,db\n"
  with_tool(() => {
    write_file("rules", `others rate=1000 burst=1 where tenant != "web "`)
    expect run_command("--summary rules -", input: rows)
      == refusal(1, "line 1 of the rules: {message}")
    write_file(
      "rules",
      "all rate=1000 burst=1 where true\n"
        + "rest rate=1 burst=1 where bytes > 0 and not (tenant in (\"db\", \"\tweb\"))\n",
    )
    expect run_command("--summary rules -", input: two_writes)
      == refusal(1, "line 2 of the rules: {message}")
  })
}

test "a text can't be just a space, though a comment may have an empty one" with scenarios {
  rules = """
    # was: tenant = ""
    blank rate=1 burst=1 where tenant = " "
    """
  message = "no cell begins or ends with a space. Take it out of the text"
  with_tool(() => {
    write_file("rules", rules)
    expect run_command("--summary rules trace") == refusal(1, "line 2 of the rules: {message}")
  })
}

test "a comparison's wrong kind is reported first, then an empty text, and then a padded one"
    with scenarios {
  (filter, message) = each(
    (`tenant in (" a", "", 7)`, "can't compare the text column tenant with a number"),
    (`tenant in (" a", "")`, "no cell is an empty text. Match an empty cell with = null"),

    // The comparison on the left comes first, whatever its mistake is.
    (
      `tenant = "a " and bytes = ""`,
      "no cell begins or ends with a space. Take it out of the text",
    ),
  )
  with_tool(() => {
    write_file("rules", "a rate=1 burst=1 where {filter}\n")
    expect run_command("rules -", input: two_writes) == refusal(1, "line 1 of the rules: {message}")
  })
}

test "a message about a filter writes the column with no name as two backticks" with scenarios {
  with_tool(() => {
    write_file("rules", "w rate=1 burst=1 where `` = 3\n")
    expect run_command("rules -", input: "time_ns,bytes,\n0,1,x\n")
      == refusal(1, "line 1 of the rules: can't compare the text column `` with a number")
  })
}

// ## The trace

test "a message about a column with no name says so" with scenarios {
  with_tool(() => {
    write_file("rules", "all rate=1 burst=1 where true\n")
    expect run_command("rules -", input: "time_ns,opcode,bytes,,\n0,write,4096,,\n")
      == refusal(1, "line 1 of the trace: two columns have no name")
    expect run_command("rules -", input: "time_ns,opcode,bytes,\n0,write,4096,\n").exit_code == 0
  })
}

test "a repeated heading is reported before two columns with no name" with scenarios {
  with_tool(() => {
    write_file("rules", "all rate=1 burst=1 where true\n")
    expect run_command("rules -", input: "time_ns,bytes,cpu,cpu,,\n0,1,a,b,,\n")
      == refusal(1, "line 1 of the trace: two columns have the same name")
  })
}

test "a tick after 2^63 - 1 ns is a mistake on its submission's line" with scenarios {
  late = "this submission would be admitted after 2^63 - 1 ns"
  with_tool(() => {
    write_file("rules", `writes rate=1000 burst=1 where opcode = "write"`)
    rows = "{trace_header}\n" + "9223372036000000001,write,4096,db\n".repeat(2)
    expect run_command("rules -", input: rows).exit_code == 0
    expect run_command("--tick 1000000000 rules -", input: rows)
      == refusal(1, "line 3 of the trace: {late}")

    // The longest tick falls on the clock's last nanosecond, which is in time for line 3.
    expect run_command("--tick 9223372036854775807 rules -", input: two_tenants)
      == refusal(1, "line 4 of the trace: {late}")
  })
}
