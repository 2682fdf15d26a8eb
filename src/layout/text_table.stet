import unicode { Align }

// Lines up the cells in columns, and indents each line to go under a heading.
internal fn indented_table(rows: [List<Text>], alignments: [Align]) -> Text {
  var text = ""
  for line in unicode.format_table(rows, alignments).lines() {
    text.add(if line.is_blank() { "\n" } else { "  {line}\n" })
  }

  text
}

// The same, with every column aligned to the right.
internal fn number_table(rows: [List<Text>]) -> Text {
  column_count = rows.map(row => row.size).max() else 0
  indented_table(rows, List.filled(column_count, Align.right))
}

expect number_table([["a", "10"], [], ["bcd", "2"]]) == "    a  10\n\n  bcd   2\n"
