// Lines that were pasted from a spreadsheet. Nothing is trimmed or unquoted, since a space, a quote
// or an apostrophe changes a reading.
import calls
import ../share/look { WordLook, look_of_word }

pub data Line { number: Int, cells: List<Text> }

// A line with only empty cells is left out, but the others keep the spreadsheet's numbers.
pub fn lines(text: Str) -> List<Line> {
  var found = List<Line>()
  for i, line in text.replace("\r\n", "\n").split('\n').list() {
    cells = line.split('\t').list().map(cell => Text(cell))
    if cells.any(cell => not cell.is_empty()) { found.push(Line { number: i + 1, cells }) }
  }

  found
}

pub data BadLine { why: Text }

// Reads every line, or else refuses the call, and names each line that `read_line` fails on or
// that repeats a word.
pub fn read_all<T: Owned>(lines: [Line], read_line: fn(Line) -> T fails BadLine) -> List<T> {
  var found = List<T>(), problems = List<Text>(), first_lines = Map<WordLook, Int>()
  for line in lines {
    // A bad line's word counts too, or mending it would bring a new complaint about a later one.
    first = match line.cells {
      [glyph, meaning, ..] => first_lines.get_or_insert(look_of_word(glyph, meaning), line.number)
      else => line.number
    }

    value = read_line(line) catch bad {
      problems.push("Line {line.number}: {bad.why}")
      continue
    }

    if first != line.number {
      problems.push("Line {line.number}: It repeats line {first}.")
    }

    found.push(value)
  }

  if not problems.is_empty() { fail calls.invalid(problems.join("\n"), field: "pasted") }
  found
}
