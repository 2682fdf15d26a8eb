// Finds rows that stray quotes have swallowed. Two such quotes make one cell of all that's between
// them, and that's valid CSV, so the reader doesn't object.
import decoding/span
import ./column { Header }

// A row's own symbol accounts for one line that passes for a row, so it takes two to refuse it.
internal fn row_swallows_a_row(cells: [Text], header: Header) -> Bool {
  if not cells.any(has_line_break) { return false }
  if cells.any(cell => has_room_for_a_row(cell, header)) { return true }

  unquoted_lines(cells).count(line => passes_for_a_row(line, header, header.width())) > 1
}

// A header has no symbol, so one later line that passes for a row is enough.
internal fn header_swallows_a_row(headings: [Text], header: Header) -> Bool {
  if not headings.any(has_line_break) { return false }
  if headings.any(heading => has_room_for_a_row(heading, header)) { return true }

  // What a header swallows makes it wider, so its first line tells how wide a row is.
  lines = unquoted_lines(headings)
  width = max(lines[0].size, header.columns.count(column => column is not none))
  lines[1..].any(line => passes_for_a_row(line, header, width))
}

fn has_line_break(cell: Str) -> Bool { cell.has('\n') or cell.has('\r') }

fn has_room_for_a_row(cell: Str, header: Header) -> Bool {
  has_line_break(cell) and cell.count(",") >= header.width() - 1
}

// More quotes can share a row's commas among several cells, so that none has room for it. This
// returns the cells that each line would have without any quotes.
fn unquoted_lines(cells: [Text]) -> List<List<Text>> {
  cells.join(",").lines().map(line => line.split(',').map(cell => copy cell.trim()))
}

// Whether a line has at least `width` cells, and an address in its place.
fn passes_for_a_row(line: [Text], header: Header, width: Int) -> Bool {
  line.size >= width
    and header.position(:address) is some(at)
    and line.get(at) is some(cell)
    and span.parse_address(cell) is not none
}
