// Reads a printed report back, for tests that check its numbers.

pub fn number(word: Str) -> Int {
  word.trim_suffix(",").to_int() else panic("{word} isn't a number")
}

// Returns the words of each line under a heading, as far as the next blank line.
pub fn section(printed: Str, heading: Str) -> List<List<Str>> {
  lines = printed.lines()
  at = lines.find_where(line => line.starts_with(heading)) else return []
  below = lines[at + 1..]
  below[..(below.find("") else below.size)].map(line => line.words().list())
}

// `worst` is a wait and its line.
pub data TableRow { name: Text, admitted: Int, refused: Int, worst: (Int, Int)? }

pub fn read_table(printed: Str) -> List<TableRow> {
  section(printed, "class ").filter(words => words[0] != "Note:").map(words => {
    [admitted, refused, wait, line] = words.last_items(4) else panic("a row has four numbers")
    TableRow {
      name: words[..words.size - 4].join(" "),
      admitted: number(admitted),
      refused: number(refused),
      worst: wait.to_int().map(nanoseconds => (nanoseconds, number(line))),
    }
  })
}
