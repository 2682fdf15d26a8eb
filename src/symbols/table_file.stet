// Reads a symbol table from CSV.
pub module

import csv
import smtp
import decoding/element { ByteOrder, ElementType, Encoding }
import decoding/exact { Exact }
import decoding/scaling { Scaling }
import decoding/span
import ./axis { BadAxis }
import ./symbol { AxisSize, Decimals, Shape, Symbol }
import ./symbol_table { Overlap, SymbolTable, have_different_names }

pub table Column | expected: Str {
  name           | "a name with no control characters"
  address        | "a number below 2^56, in decimal or in hex after 0x"
  type           | "u8, i8, u16, i16, u32, i32, u64, i64, f16 or f32"
  order          | "little or big"
  factor         | "a decimal number other than 0"
  offset         | "a decimal number"
  units          | "text with no control characters"
  axes           | "nothing, POINTS or ROWSxCOLUMNS, each from 1 to 100000000"
  owner          | "one e-mail address"
  row_axis       | "nothing, or the name of a curve"
  column_axis    | "nothing, or the name of a curve"
  decimals       | "nothing, or a whole number from 0 to 15"
}

// The header has to name all the others, or a misspelled `factor` would quietly mean 1.
fn Column.is_optional(self) -> Bool { self is :row_axis | :column_axis | :decimals }

// Returns none for a column that's ignored.
fn column_of(heading: Str) -> Column? {
  key = heading_key(heading)
  Column.all.first_where(column => heading_key(column.name) == key)
}

fn heading_key(heading: Str) -> Text {
  heading.trim().lower_ascii().replace(" ", "").replace("-", "").replace("_", "")
}

pub type TableError =
  | missing_column(Column)
  | repeated_column(Column)
  | swallowed_row(line: Int)
  | bad_cell(line: Int, column: Column, found: Text)
  | repeated_name(line: Int, name: Text)

pub TableError is Shown {
  fn text(self) -> Text {
    match self {
      :missing_column(column) => "the header has no column called {column.name}"
      :repeated_column(column) => "the header has more than one column called {column.name}"
      :swallowed_row(line) => "line {line}: a cell runs over several lines, and seems to hold another row. A stray quote may be the cause"
      :bad_cell(line, column, found) =>
        "line {line}: {column.name} should be {column.expected}, but is \"{found}\""
      :repeated_name(line, name) => "line {line}: there's already a symbol called {name}"
    }
  }
}

pub fn parse(text: Str) -> SymbolTable fails TableError | csv.ParseError | Overlap | BadAxis {
  // A named reader would refuse any heading that's repeated, even over columns that are ignored.
  var reader = csv.reader(text, ',')
  columns = if reader.next() { reader.row.map(heading => column_of(heading)) } else { [] }
  if swallows_a_row(Row { line: reader.line, columns, cells: reader.row }, is_header: true) {
    fail TableError.swallowed_row(reader.line)
  }

  for column in Column.all {
    count = columns.count(found => found == column)
    if count == 0 and not column.is_optional() { fail TableError.missing_column(column) }
    if count > 1 { fail TableError.repeated_column(column) }
  }

  var symbols = List<Symbol>(), names = Set<Text>()
  while reader.next() {
    invariant have_different_names(symbols) and every symbol in symbols { names.has(symbol.name) }

    // Spreadsheets write these.
    if reader.row.all(text_in_cell => text_in_cell.is_blank()) { continue }

    row = Row { line: reader.line, columns, cells: reader.row }
    if swallows_a_row(row, is_header: false) { fail TableError.swallowed_row(row.line) }
    if reader.row.size != columns.size {
      fail csv.ParseError { line: reader.line, kind: :wrong_cell_count }
    }

    symbol = read_symbol(row)
    if names.has(symbol.name) { fail TableError.repeated_name(reader.line, symbol.name) }
    names.add(symbol.name)
    symbols.push(symbol)
  }

  SymbolTable.of(symbols)
}

type Row { line: Int, columns: [Column?], cells: [Text] }

// Two stray quotes make one cell of all that's between them, and that's valid CSV.
fn swallows_a_row(row: Row, is_header: Bool) -> Bool {
  if not row.cells.any(has_line_break) { return false }
  if row.cells.any(cell => has_line_break(cell) and cell.count(",") >= row.columns.size - 1) {
    return true
  }

  // More quotes can share a row's commas among several cells. So look at its lines without them.
  lines = row.cells.join(",").lines().map(line => line.split(',').map(cell => copy cell.trim()))
  if is_header {
    // What a header swallows makes it wider, so its first line tells how wide a row is.
    width = max(lines[0].size, row.columns.count(column => column is not none))
    lines[1..].any(cells => cells.size >= width and has_address(row, cells))
  } else {
    lines.count(cells => cells.size >= row.columns.size and has_address(row, cells)) > 1
  }
}

fn has_address(row: Row, cells: [Text]) -> Bool {
  row.columns.find(:address) is some(at)
    and cells.get(at) is some(cell)
    and span.parse_address(cell) is not none
}

fn has_line_break(cell: Str) -> Bool { cell.has('\n') or cell.has('\r') }

fn read_symbol(row: Row) -> Symbol {
  name = read_cell(row, :name, text => if text.is_empty() { none } else { printable(text) })
  address = read_cell(row, :address, text => span.parse_address(text))
  element = read_cell(row, :type, text => ElementType.from_name(text.lower_ascii()))
  order = read_cell(row, :order, text => parse_order(text, element))
  offset = read_cell(row, :offset, text => parse_number(text, if_blank: 0))
  scaling = read_cell(row, :factor, text => Scaling.of(try parse_number(text, if_blank: 1), offset))
  units = read_cell(row, :units, text => printable(text))
  shape = read_cell(row, :axes, text => parse_shape(text))
  owner = read_cell(row, :owner, text => smtp.Address.parse(text))
  decimals = read_decimals(row)

  // An axis's name can't be checked until the whole table has been read.
  (row_axis, column_axis) = (optional_cell(row, :row_axis), optional_cell(row, :column_axis))
  encoding = Encoding { element, order }
  Symbol { name, address, encoding, shape, scaling, units, owner, row_axis, column_axis, decimals }
}

fn read_decimals(row: Row) -> Decimals? {
  if optional_cell(row, :decimals) is none { return none }
  read_cell(row, :decimals, text => Decimals.of(try text.parse_digits(10)))
}

// Returns none if the cell is blank, or the header leaves its column out.
fn optional_cell(row: Row, column: Column) -> Text? {
  text = row.cells[try row.columns.find(column)].trim()
  if text.is_empty() { none } else { text }
}

fn read_cell<T: Owned>(row: Row, column: Column, convert: fn(Str) -> T?) -> T {
  at = row.columns.find(column) else panic("the header was checked")
  text = row.cells[at].trim()
  convert(text) else fail TableError.bad_cell(row.line, column, text)
}

// A line break or an escape in a name could pass for another part of the report.
fn printable(text: Str) -> Text? {
  if text.char_list().any(char => char.is_unsafe_to_print()) { none } else { text }
}

// A single byte has no order, so it needn't give one.
fn parse_order(text: Str, element: ElementType) -> ByteOrder? {
  if text.is_empty() and element.size == 1 {
    :little
  } else {
    ByteOrder.from_name(text.lower_ascii())
  }
}

fn parse_number(text: Str, if_blank: Int) -> Exact? {
  if text.is_empty() { Exact.of_int(if_blank) } else { Exact.parse(text) }
}

fn parse_shape(text: Str) -> Shape? {
  if text.is_empty() { return :scalar }

  match text.lower_ascii().cut('x') {
    (points, none) => :curve(try parse_axis_size(points))
    (rows, some(columns)) => :map(try parse_axis_size(rows), try parse_axis_size(columns))
  }
}

fn parse_axis_size(text: Str) -> AxisSize? { AxisSize.of(try text.trim().parse_digits(10)) }
