// One entry of a symbol table.
pub module

import smtp
import decoding/element { Encoding }
import decoding/scaling { Scaling }
import decoding/span { Address, Span }

// The limit keeps the size of the largest map within an Int.
pub type AxisSize = Int where 1 <= it <= 100_000_000

// A map is stored a row at a time.
pub type Shape = scalar | curve(points: AxisSize) | map(rows: AxisSize, columns: AxisSize)

pub fn Shape.element_count(self) -> Int {
  match self {
    :scalar => 1
    :curve(points) => points
    :map(rows, columns) => rows * columns
  }
}

// A curve's points count as its rows.
pub type Direction = row | column

// Returns how many breakpoints an axis needs, or none if this shape can't have one there.
pub table axis_size(shape: Shape, direction: Direction) -> AxisSize? {
  :curve(points)   | :row    => points
  :map(rows, _)    | :row    => rows
  :map(_, columns) | :column => columns
  _                | _       => none
}

pub type Decimals = Int where 0 <= it <= 15

pub data Symbol {
  name: Text,
  address: Address,
  encoding: Encoding,
  shape: Shape,
  scaling: Scaling,
  units: Text,
  owner: smtp.Address,
  row_axis: Text? = none,  // An axis is the name of the curve that has the breakpoints.
  column_axis: Text? = none,
  decimals: Decimals? = none,  // This is as the table gives it. See `rounding_places`.
}

// Returns how many places the symbol's values are rounded to, or none if they aren't. A float
// ignores `decimals`, since its text is short enough as it is.
pub fn Symbol.rounding_places(self) -> Decimals? {
  if @encoding.element is :f16 | :f32 { none } else { @decimals }
}

pub fn Symbol.axis_name(self, direction: Direction) -> Str? {
  claim result == if direction is :row { @row_axis } else { @column_axis }

  match direction {
    :row => @row_axis
    :column => @column_axis
  }
}

pub spec fn Symbol.names_axis(self, name: [u8]) -> Bool {
  (@row_axis is some(row) and row == name) or (@column_axis is some(column) and column == name)
}

// The address after the symbol's last byte.
pub fn Symbol.end(self) -> Int {
  claim result - @address
    == @encoding.element.size * match @shape {
      :scalar => 1
      :curve(points) => points
      :map(rows, columns) => rows * columns
    }

  @address + @shape.element_count() * @encoding.element.size
}

pub fn Symbol.span(self) -> Span {
  claim every address: Int { result.has(address) == @covers(address) }

  Span { start: @address, end: @end() }
}

pub fn Symbol.covers(self, address: Int) -> Bool { @address <= address < @end() }

pub fn Symbol.element_span(self, index: Int) -> Span {
  require 0 <= index < @shape.element_count()

  // The elements fill the symbol, one after another.
  claim result.start == @address + index * @encoding.element.size
  claim result.size() == @encoding.element.size and result.end <= @end()

  start = @address + index * @encoding.element.size
  Span { start, end: start + @encoding.element.size }
}
