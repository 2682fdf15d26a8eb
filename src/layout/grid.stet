// The before-and-after grid of a map.
import decoding/images { Side }
import symbols/symbol { Direction }
import ./text_table { number_table }

// A wider grid goes on below, so that it still fits in a mail.
const columns_per_block = 8

// Shows the rows and columns that have a changed cell, and their neighbors. `changed` has the
// changed cells' indexes, counted a row at a time, and `cell_text` is given such an index. `label`
// is given the number of a row or a column.
internal fn grid(
  rows: Int,
  columns: Int,
  changed: [Int],
  label: fn(Side, Direction, Int) -> Text,
  cell_text: fn(Side, Int) -> Text,
) -> Text {
  is_changed = Set.of(changed)
  (shown_rows, shown_columns) = shown_rows_and_columns(rows, columns, changed)

  var blocks = List<Text>()
  for block in shown_columns.chunks(columns_per_block) {
    var lines = List<List<Text>>()
    for side in Side.all {
      lines.push(line_of("{side}", block, column => label(side, :column, column)))
      for at, row in shown_rows {
        if follows_gap(shown_rows, at) { lines.push([gap_mark]) }
        lines.push(line_of(label(side, :row, row), block, column => {
          index = row * columns + column
          mark = if is_changed.has(index) { "*" } else { "" }
          "{mark}{cell_text(side, index)}"
        }))
      }
    }

    blocks.push(number_table(lines))
  }

  blocks.join("\n")
}

// Returns the indexes of the cells that `grid` shows.
internal fn shown_cells(rows: Int, columns: Int, changed: [Int]) -> List<Int> {
  (shown_rows, shown_columns) = shown_rows_and_columns(rows, columns, changed)
  shown_rows.flat_map(row => shown_columns.map(column => row * columns + column))
}

fn shown_rows_and_columns(rows: Int, columns: Int, changed: [Int]) -> (List<Int>, List<Int>) {
  (
    with_neighbors(changed.map(index => index / columns), rows),
    with_neighbors(changed.map(index => index % columns), columns),
  )
}

// It stands for rows or columns that are left out.
const gap_mark = ".."

fn follows_gap(positions: [Int], at: Int) -> Bool {
  at > 0 and positions[at] > positions[at - 1] + 1
}

fn line_of(label: Str, columns: [Int], text_at: fn(Int) -> Text) -> List<Text> {
  var cells: List<Text> = [label]
  for at, column in columns {
    if follows_gap(columns, at) { cells.push(gap_mark) }
    cells.push(text_at(column))
  }

  cells
}

// Returns the positions on an axis that are at most one step from any of `positions`, in order.
fn with_neighbors(positions: [Int], axis_size: Int) -> List<Int> {
  // So no changed cell's row or column is left out, or shown twice.
  claim result
    == range_list(0, axis_size).filter(at => positions.any(near => at - 1 <= near <= at + 1))

  is_listed = Set.of(positions)
  var shown = List<Int>()
  for at in 0..axis_size {
    if is_listed.has(at - 1) or is_listed.has(at) or is_listed.has(at + 1) { shown.push(at) }
  }

  shown
}
