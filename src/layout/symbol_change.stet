// Explains how one symbol changed.
import comparing/comparison { Comparison }
import decoding/element { Encoding }
import decoding/images { Side }
import symbols/symbol { Direction, Shape, Symbol }
import ./grid { grid }
import ./numbers { Numbers }
import ./text_table { number_table }

internal fn explain(comparison: Comparison, symbol: Symbol) -> Text {
  claim result.starts_with("{symbol.name}: ")

  // A scalar goes from its value in the first image to its value in the second.
  claim if symbol.shape is :scalar {
    before = Numbers.of(comparison, symbol).text(:before, 0)
    after = Numbers.of(comparison, symbol).text(:after, 0)
    units = if symbol.units.is_empty() { "" } else { " {symbol.units}" }
    result.ends_with("\n  {before} -> {after}{units}\n")
  }

  heading = "{symbol.name}: {shape_text(symbol.shape)}, {encoding_text(symbol.encoding)}, at {symbol.span()}"
  details = match symbol.shape {
    :scalar => scalar_change(comparison, symbol)
    :curve(_) => curve_change(comparison, symbol)
    :map(rows, columns) => map_change(comparison, symbol, rows, columns)
  }

  "{heading}\n{details}"
}

fn shape_text(shape: Shape) -> Text {
  match shape {
    :scalar => "scalar"
    :curve(_) => "curve"
    :map(rows, columns) => "{rows}x{columns} map"
  }
}

fn encoding_text(encoding: Encoding) -> Text {
  if encoding.element.size == 1 {
    "{encoding.element}"
  } else {
    "{encoding.element} {encoding.order}-endian"
  }
}

fn scalar_change(comparison: Comparison, symbol: Symbol) -> Text {
  values = Numbers.of(comparison, symbol)
  (before, after) = (values.text(:before, 0), values.text(:after, 0))
  units = if symbol.units.is_empty() { "" } else { " {symbol.units}" }
  "  {before} -> {after}{units}\n"
}

fn curve_change(comparison: Comparison, symbol: Symbol) -> Text {
  use_as_axis(comparison, symbol)
    + axis_change(comparison, symbol, :row, "points")
    + own_change(comparison, symbol, "point", changed => point_table(comparison, symbol, changed))
}

fn map_change(comparison: Comparison, symbol: Symbol, rows: Int, columns: Int) -> Text {
  axis_change(comparison, symbol, :row, "rows")
    + axis_change(comparison, symbol, :column, "columns")
    + own_change(comparison, symbol, "cell", changed => {
      cell_grid(comparison, symbol, rows, columns, changed)
    })
}

// Counts the points or cells that changed. If any did, `table_of` is given their indexes.
fn own_change(
  comparison: Comparison,
  symbol: Symbol,
  noun: Str,
  table_of: fn([Int]) -> Text,
) -> Text {
  changed = comparison.changed_elements(symbol)
  count = share_text(changed, symbol, noun)
  if changed.is_empty() { return "  {count} changed\n" }

  legend = if symbol.shape is :map(_, _) { " (marked *)" } else { "" }
  "  {count} changed{legend}{in_units(symbol)}\n{table_of(changed)}"
}

fn point_table(comparison: Comparison, symbol: Symbol, changed: [Int]) -> Text {
  var rows: List<List<Text>> = if symbol.row_axis is none {
    [["point", "before", "after"]]
  } else {
    [["point", "at", "before", "at", "after"]]
  }

  rows.append(point_rows(comparison, symbol, changed))
  number_table(rows)
}

fn point_rows(comparison: Comparison, symbol: Symbol, indexes: [Int]) -> List<List<Text>> {
  // Each value follows the point's own breakpoint, from the same image.
  claim result.size == indexes.size
  claim if comparison.symbol_table.axis(symbol, :row) is some(curve) {
    every at, index in indexes {
      result[at] is [_, first_at, first, second_at, second]
        and first_at == breakpoint_text(Numbers.of(comparison, curve), :before, index)
        and first == Numbers.of(comparison, symbol).text(:before, index)
        and second_at == breakpoint_text(Numbers.of(comparison, curve), :after, index)
        and second == Numbers.of(comparison, symbol).text(:after, index)
    }
  }

  values = Numbers.of(comparison, symbol)
  breakpoints = comparison.symbol_table.axis(symbol, :row).map(axis => Numbers.of(comparison, axis))
  indexes.map(index => point_row(values, breakpoints, index))
}

fn point_row(values: Numbers, breakpoints: Numbers?, index: Int) -> List<Text> {
  (before, after) = (values.text(:before, index), values.text(:after, index))
  axis = breakpoints else return ["[{index}]", before, after]
  before_at = breakpoint_text(axis, :before, index)
  after_at = breakpoint_text(axis, :after, index)
  ["[{index}]", before_at, before, after_at, after]
}

fn cell_grid(
  comparison: Comparison,
  symbol: Symbol,
  rows: Int,
  columns: Int,
  changed: [Int],
) -> Text {
  values = Numbers.of(comparison, symbol)
  breakpoints = Direction.all.map(direction => {
    comparison.symbol_table.axis(symbol, direction).map(axis => Numbers.of(comparison, axis))
  })

  grid(
    rows,
    columns,
    changed,
    (side, direction, at) => grid_label(breakpoints[Int(direction)], side, at),
    (side, index) => values.text(side, index),
  )
}

fn grid_label(breakpoints: Numbers?, side: Side, at: Int) -> Text {
  axis = breakpoints else return "[{at}]"
  "[{at}]={breakpoint_text(axis, side, at)}"
}

fn breakpoint_text(breakpoints: Numbers, side: Side, index: Int) -> Text {
  // It's the axis's value in that image, and is marked just if one of its bytes changed.
  spec axis = breakpoints.symbol
  spec start = axis.address + index * axis.encoding.element.size
  spec has_moved = any address in start..start + axis.encoding.element.size {
    breakpoints.comparison.images.differ_at(address)
  }

  claim result == (if has_moved { "*" } else { "" }) + breakpoints.text(side, index)

  span = breakpoints.symbol.element_span(index)
  mark = if breakpoints.comparison.images.differ_in(span) { "*" } else { "" }
  "{mark}{breakpoints.text(side, index)}"
}

// Says how many symbols have this curve as an axis, if any do.
fn use_as_axis(comparison: Comparison, curve: Symbol) -> Text {
  users = comparison.symbol_table.user_count(curve)
  if users == 0 { return "" }

  warning = if comparison.is_out_of_order(curve) { ", out of order in the after image" } else { "" }
  "  axis of {users.with_noun("symbol", "symbols")}{warning}\n"
}

// Names the symbol's axis in this direction, if it has one, and lists the breakpoints that moved.
fn axis_change(comparison: Comparison, symbol: Symbol, direction: Direction, labeled: Str) -> Text {
  axis = comparison.symbol_table.axis(symbol, direction) else return ""
  heading = "  {labeled} by {axis.name}{in_units(axis)}"
  moved = comparison.changed_elements(axis)
  if moved.is_empty() { return "{heading}\n" }

  var text = "{heading}: {share_text(moved, axis, "breakpoint")} moved\n"
  breakpoints = Numbers.of(comparison, axis)
  for index in moved {
    (before, after) = (breakpoints.text(:before, index), breakpoints.text(:after, index))
    text.add("    [{index}] {before} -> {after}\n")
  }

  text
}

// Says how many of a symbol's elements these are, as in "1 of 12 cells".
fn share_text(indexes: [Int], symbol: Symbol, noun: Str) -> Text {
  "{indexes.size.with_commas()} of {symbol.shape.element_count().with_noun(noun)}"
}

fn in_units(symbol: Symbol) -> Text {
  if symbol.units.is_empty() { "" } else { ", in {symbol.units}" }
}
