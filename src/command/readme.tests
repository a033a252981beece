// The commands that README.md shows.
import server/scenarios { CommandResult, read_file, run_command, write_file }
import ../main { with_tool }

const readme: Str = embed "../../README.md"
const example_files = embed "../../example/"

// Returns each command after a `$`, with the rest of its block as far as the next command.
fn shown_commands() -> List<(Text, Text)> {
  readme.split_text("\n    $ ").list()[1..].map(shown => {
    lines = shown.lines()
    end = lines[1..].find_where(line => not line.is_empty() and not line.starts_with("    "))
    output = lines[1..].first_items(end else lines.size).map(line => line.trim_prefix("    "))
    (copy lines[0], "{output.join("\n").trim_end()}\n")
  })
}

test "each command in README.md prints what's shown below it" with scenarios {
  commands = shown_commands()
  expect not commands.is_empty()
  with_tool(() => {
    for (name, bytes) in example_files { write_file("example/{name}", bytes) }
    for (command, output) in commands {
      if command.strip_prefix("cat ") is some(path) {
        expect read_file(path) == output
      } else {
        expect run_command(command.trim_prefix("out/opthrottle "))
          == CommandResult { stdout: output }
      }
    }
  })
}
