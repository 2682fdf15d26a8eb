import ./sample_table { header }
import ./table_file { TableError, parse, refusal_of, spark_row }

// Each line has a note first, and two after its owner. The first line is the header. These are the
// cells that may have quotes, four for each line.
fn plain_cells(rows: Int) -> List<Text> {
  var cells: List<Text> = ["x", "owner", "y", "z"]
  for _ in 0..rows { cells += ["x", "a@b.c", "y", "z"] }
  cells
}

fn table_with(cells: [Text], line_end: Str = "\n") -> Text {
  var text = ""
  for at in 0..cells.size by 4 {
    middle = if at == 0 { header.replace(",owner", "") } else { "s{at},{at},u8,,,,," }
    text.add("{cells[at]},{middle},{cells[at + 1..at + 4].join(",")}{line_end}")
  }

  text
}

// Returns the table if it's accepted without all of its rows.
fn losing_a_row(cells: [Text], line_end: Str = "\n") -> Text? {
  text = table_with(cells, line_end)
  symbol_table = parse(text) catch _ { return none }
  if symbol_table.symbols.size == cells.size / 4 - 1 { none } else { text }
}

test "wherever ditto marks are, no row is silently lost" {
  plain = plain_cells(each(1..=3))
  for marks in 0..1 << plain.size {
    var cells = copy plain
    for at, edit cell in cells {
      if ((marks >> at) & 1) == 1 { cell = "\"" }
    }

    expect losing_a_row(cells) is none
  }
}

table Note | cell: Str {
  blank    | ""
  words    | "see 2"
  quoted   | "\"1, 2, 3\""
  lines    | "\"1,2\n3,4\n\""
}

test "sound notes are accepted, and two stray quotes among them never silently lose a row" (
  notes: [Note; 16],
  has_words: Bool,
  has_cr: Bool,
) {
  line_end = if has_cr { "\r\n" } else { "\n" }
  var sound = plain_cells(3)
  for at, note in notes {
    if at % 4 != 1 { sound[at] = note.cell }
  }

  expect parse(table_with(sound, line_end)).symbols.size == 3
  for second in 0..sound.size {
    for first in 0..second {
      var cells = copy sound
      (cells[first], cells[second]) = if has_words { ("\"as above", "6\"") } else { ("\"", "\"") }
      expect losing_a_row(cells, line_end) is none
    }
  }
}

test "a cell is refused just if it has a line break and as many commas as the header" {
  (commas, line_break) = (each(10, 11, 12), each("", "\n", "\r\n", "\r"))
  (line, note, before_break) = (each(0..3), each(0, 2, 3), each(0, 5, commas))

  // The commas in its row's other notes don't count.
  var cells = plain_cells(2)
  for other in [0, 2, 3] { cells[4 * line + other] = "\"a,b,c\"" }
  cells[4 * line + note] =
    "\"{",".repeat(before_break)}{line_break}{",".repeat(commas - before_break)}\""

  answer = refusal_of("\n" + table_with(cells))
  if commas >= 11 and line_break != "" {
    expect answer.starts_with("line {line + 2}: ") and answer.contains("stray quote")
  } else {
    expect answer == "accepted"
  }
}

test "a row is refused if its commas are shared among cells, or it widens the header" {
  shared = table_with(plain_cells(0) + ["x", "a@b.c", "\"", "z", "x", "\"", "\"", "\""])
  expect parse(shared) fails TableError.swallowed_row(2)
  widened = table_with(["x", "owner", "\"", "z", "\"", "a@b.c", "y", "z"])
  expect parse(widened) fails TableError.swallowed_row(1)
}

test "a note may quote a row that has fewer cells than the header" {
  text = "{header},note\n{spark_row},\"It was:\n{spark_row}\""
  expect parse(text).symbols.size == 1
}

test "a heading with commas and numbers isn't a row" {
  cells: List<Text> = ["\"1, 2, 3\"", "owner", "y", "\"a\nb\"", "x", "a@b.c", "y", "z"]
  expect parse(table_with(cells)).symbols.size == 1
}
