// Explains how one symbol changed.
import comparing/comparison { Comparison }
import decoding/element { Encoding }
import decoding/images { Side }
import symbols/symbol { Direction, Shape, Symbol }
import ./grid { grid }
import ./text_table { number_table }

internal fn explain(comparison: Comparison, symbol: Symbol) -> Text {
  claim result.starts_with("{symbol.name}: ")

  // A scalar goes from its value in the first image to its value in the second.
  claim if symbol.shape is :scalar {
    before = symbol.value_text(comparison.value(:before, symbol, 0))
    after = symbol.value_text(comparison.value(:after, symbol, 0))
    units = if symbol.units.is_empty() { "" } else { " {symbol.units}" }
    result.ends_with("\n  {before} -> {after}{units}\n")
  }

  heading = "{symbol.name}: {shape_text(symbol.shape)}, {encoding_text(symbol.encoding)}, at {symbol.span()}"
  details = match symbol.shape {
    :scalar => scalar_change(comparison, symbol)
    :curve(_) => curve_change(comparison, symbol)
    :map(rows, columns) => map_change(comparison, symbol, rows, columns)
  }

  "{heading}\n{details}"
}

fn shape_text(shape: Shape) -> Text {
  match shape {
    :scalar => "scalar"
    :curve(_) => "curve"
    :map(rows, columns) => "{rows}x{columns} map"
  }
}

fn encoding_text(encoding: Encoding) -> Text {
  if encoding.element.size == 1 {
    "{encoding.element}"
  } else {
    "{encoding.element} {encoding.order}-endian"
  }
}

fn value_text(comparison: Comparison, side: Side, symbol: Symbol, index: Int) -> Text {
  symbol.value_text(comparison.value(side, symbol, index))
}

fn scalar_change(comparison: Comparison, symbol: Symbol) -> Text {
  before = value_text(comparison, :before, symbol, 0)
  after = value_text(comparison, :after, symbol, 0)
  units = if symbol.units.is_empty() { "" } else { " {symbol.units}" }
  "  {before} -> {after}{units}\n"
}

fn curve_change(comparison: Comparison, symbol: Symbol) -> Text {
  axes = use_as_axis(comparison, symbol) + axis_change(comparison, symbol, :row, "points")
  changed = comparison.changed_elements(symbol)
  count = share_text(changed, symbol, "point")
  if changed.is_empty() { return "{axes}  {count} changed\n" }

  var rows: List<List<Text>> = if symbol.row_axis is none {
    [["point", "before", "after"]]
  } else {
    [["point", "at", "before", "at", "after"]]
  }

  for index in changed { rows.push(point_row(comparison, symbol, index)) }
  "{axes}  {count} changed{in_units(symbol)}\n{number_table(rows)}"
}

fn point_row(comparison: Comparison, symbol: Symbol, index: Int) -> List<Text> {
  // Each value follows the point's own breakpoint, from the same image.
  claim if comparison.symbol_table.axis(symbol, :row) is some(curve) {
    result is [_, first_at, first, second_at, second]
      and first_at == breakpoint_text(comparison, :before, curve, index)
      and first == symbol.value_text(comparison.value(:before, symbol, index))
      and second_at == breakpoint_text(comparison, :after, curve, index)
      and second == symbol.value_text(comparison.value(:after, symbol, index))
  }

  before = value_text(comparison, :before, symbol, index)
  after = value_text(comparison, :after, symbol, index)
  axis = comparison.symbol_table.axis(symbol, :row) else return ["[{index}]", before, after]
  before_at = breakpoint_text(comparison, :before, axis, index)
  after_at = breakpoint_text(comparison, :after, axis, index)
  ["[{index}]", before_at, before, after_at, after]
}

fn map_change(comparison: Comparison, symbol: Symbol, rows: Int, columns: Int) -> Text {
  axes = axis_change(comparison, symbol, :row, "rows")
    + axis_change(comparison, symbol, :column, "columns")
  changed = comparison.changed_elements(symbol)
  count = share_text(changed, symbol, "cell")
  if changed.is_empty() { return "{axes}  {count} changed\n" }

  cells = grid(
    rows,
    columns,
    changed,
    (side, direction, at) => grid_label(comparison, side, symbol, direction, at),
    (side, index) => value_text(comparison, side, symbol, index),
  )
  "{axes}  {count} changed (marked *){in_units(symbol)}\n{cells}"
}

fn grid_label(
  comparison: Comparison,
  side: Side,
  symbol: Symbol,
  direction: Direction,
  at: Int,
) -> Text {
  axis = comparison.symbol_table.axis(symbol, direction) else return "[{at}]"
  "[{at}]={breakpoint_text(comparison, side, axis, at)}"
}

fn breakpoint_text(comparison: Comparison, side: Side, axis: Symbol, index: Int) -> Text {
  // It's that image's value in the axis's own scaling, and is marked just if one of its bytes
  // changed.
  spec start = axis.address + index * axis.encoding.element.size
  spec has_moved = any address in start..start + axis.encoding.element.size {
    comparison.images.differ_at(address)
  }

  claim result
    == (if has_moved { "*" } else { "" }) + axis.value_text(comparison.value(side, axis, index))

  mark = if comparison.images.differ_in(axis.element_span(index)) { "*" } else { "" }
  "{mark}{value_text(comparison, side, axis, index)}"
}

// Says how many symbols have this curve as an axis, if any do.
fn use_as_axis(comparison: Comparison, curve: Symbol) -> Text {
  users = comparison.symbol_table.user_count(curve)
  if users == 0 { return "" }

  warning = if comparison.is_out_of_order(curve) { ", out of order in the after image" } else { "" }
  "  axis of {users.with_noun("symbol", "symbols")}{warning}\n"
}

// Names the symbol's axis in this direction, if it has one, and lists the breakpoints that moved.
fn axis_change(comparison: Comparison, symbol: Symbol, direction: Direction, labeled: Str) -> Text {
  axis = comparison.symbol_table.axis(symbol, direction) else return ""
  heading = "  {labeled} by {axis.name}{in_units(axis)}"
  moved = comparison.changed_elements(axis)
  if moved.is_empty() { return "{heading}\n" }

  var text = "{heading}: {share_text(moved, axis, "breakpoint")} moved\n"
  for index in moved {
    before = value_text(comparison, :before, axis, index)
    after = value_text(comparison, :after, axis, index)
    text.add("    [{index}] {before} -> {after}\n")
  }

  text
}

// Says how many of a symbol's elements these are, as in "1 of 12 cells".
fn share_text(indexes: [Int], symbol: Symbol, noun: Str) -> Text {
  "{indexes.size.with_commas()} of {symbol.shape.element_count().with_noun(noun)}"
}

fn in_units(symbol: Symbol) -> Text {
  if symbol.units.is_empty() { "" } else { ", in {symbol.units}" }
}
