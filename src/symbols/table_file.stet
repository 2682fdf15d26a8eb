// Reads a symbol table from CSV.
pub module

import csv
import smtp
import decoding/element { ByteOrder, ElementType, Encoding }
import decoding/exact { Exact }
import decoding/scaling { Scaling }
import decoding/span
import ./axis { BadAxis }
import ./column { Column, Header }
import ./stray_quotes { header_swallows_a_row, row_swallows_a_row }
import ./symbol { AxisSize, Decimals, Shape, Symbol }
import ./symbol_table { Overlap, SymbolTable, have_different_names }

pub type TableError =
  | missing_column(Column)
  | repeated_column(Column)
  | swallowed_row(line: Int)
  | bad_cell(line: Int, column: Column, expected: Text, found: Text)
  | repeated_name(line: Int, name: Text)

pub TableError is Shown {
  fn text(self) -> Text {
    match self {
      :missing_column(column) => "the header has no column called {column.name}"
      :repeated_column(column) => "the header has more than one column called {column.name}"
      :swallowed_row(line) => "line {line}: a cell runs over several lines, and seems to hold another row. A stray quote may be the cause"
      :bad_cell(line, column, expected, found) =>
        "line {line}: {column.name} should be {expected}, but is \"{found}\""
      :repeated_name(line, name) => "line {line}: there's already a symbol called {name}"
    }
  }
}

pub fn parse(text: Str) -> SymbolTable fails TableError | csv.ParseError | Overlap | BadAxis {
  // A named reader would refuse any heading that's repeated, even over columns that are ignored.
  var reader = csv.reader(text, ',')
  header = read_header(edit reader)
  SymbolTable.of(read_symbols(edit reader, header))
}

fn read_header(edit reader: csv.Reader) -> Header {
  headings: [Text] = if reader.next() { reader.row } else { [] }
  header = Header.of(headings)
  if header_swallows_a_row(headings, header) { fail TableError.swallowed_row(reader.line) }

  for column in Column.all {
    count = header.columns.count(found => found == column)
    if count == 0 and not column.is_optional() { fail TableError.missing_column(column) }
    if count > 1 { fail TableError.repeated_column(column) }
  }

  header
}

// Names are checked as they come, so that a refusal is about the first line that's wrong.
fn read_symbols(edit reader: csv.Reader, header: Header) -> List<Symbol> {
  claim if succeeds { have_different_names(result) }

  var symbols = List<Symbol>(), names = Set<Text>()
  while reader.next() {
    invariant have_different_names(symbols) and every symbol in symbols { names.has(symbol.name) }

    symbol = read_row(Row { line: reader.line, header, cells: reader.row }) else continue
    if names.has(symbol.name) { fail TableError.repeated_name(reader.line, symbol.name) }
    names.add(symbol.name)
    symbols.push(symbol)
  }

  symbols
}

type Row { line: Size, header: read Header, cells: [Text] }

// Returns none for a row of blank cells, which spreadsheets write.
fn read_row(row: Row) -> Symbol? {
  if row.cells.all(cell => cell.is_blank()) { return none }
  if row_swallows_a_row(row.cells, row.header) { fail TableError.swallowed_row(row.line) }
  if row.cells.size != row.header.width() {
    fail csv.ParseError { line: row.line, kind: :wrong_cell_count }
  }

  read_symbol(row)
}

// The text has no spaces around it.
type Cell { line: Size, column: Column, text: Str }

// A column that the header leaves out is blank in every row.
fn Row.cell(self, column: Column) -> Cell {
  text = if @header.position(column) is some(at) { @cells[at].trim() } else { "" }
  Cell { line: @line, column, text }
}

// If `convert` returns none, the table is refused, and the user is told what was `expected`.
fn Cell.read<T: Owned>(self, expected: Str, convert: fn(Str) -> T?) -> T {
  convert(@text) else fail TableError.bad_cell(@line, @column, expected, @text)
}

fn read_symbol(row: Row) -> Symbol {
  name = row.cell(:name).read("a name with no control characters", parse_name)
  address = row.cell(:address)
    .read("a number below 2^56, in decimal or in hex after 0x", span.parse_address)
  encoding = read_encoding(row)
  scaling = read_scaling(row)
  units = row.cell(:units).read("text with no control characters", printable)
  shape =
    row.cell(:axes).read("nothing, POINTS or ROWSxCOLUMNS, each from 1 to 100000000", parse_shape)
  owner = row.cell(:owner).read("one e-mail address", smtp.Address.parse)
  decimals = read_decimals(row.cell(:decimals))
  (row_axis, column_axis) = (axis_name(row.cell(:row_axis)), axis_name(row.cell(:column_axis)))
  Symbol { name, address, encoding, shape, scaling, units, owner, row_axis, column_axis, decimals }
}

fn read_encoding(row: Row) -> Encoding {
  element = row.cell(:type).read("u8, i8, u16, i16, u32, i32, u64, i64, f16 or f32", parse_element)
  order = row.cell(:order).read("little or big", text => parse_order(text, element))
  Encoding { element, order }
}

fn read_scaling(row: Row) -> Scaling {
  offset = row.cell(:offset).read("a decimal number", text => parse_number(text, if_blank: 0))
  row.cell(:factor).read("a decimal number other than 0", text => {
    Scaling.of(try parse_number(text, if_blank: 1), offset)
  })
}

fn read_decimals(cell: Cell) -> Decimals? {
  if cell.text.is_empty() { return none }
  cell.read("nothing, or a whole number from 0 to 15", parse_decimals)
}

// Any text will do here, since an axis can't be checked until the whole table has been read.
fn axis_name(cell: Cell) -> Text? {
  if cell.text.is_empty() { none } else { cell.text }
}

fn parse_name(text: Str) -> Text? {
  if text.is_empty() { none } else { printable(text) }
}

// A line break or an escape in a name could pass for another part of the report.
fn printable(text: Str) -> Text? {
  if text.char_list().any(char => char.is_unsafe_to_print()) { none } else { text }
}

fn parse_element(text: Str) -> ElementType? { ElementType.from_name(text.lower_ascii()) }

// A single byte has no order, so it needn't give one.
fn parse_order(text: Str, element: ElementType) -> ByteOrder? {
  if text.is_empty() and element.size == 1 {
    :little
  } else {
    ByteOrder.from_name(text.lower_ascii())
  }
}

fn parse_number(text: Str, if_blank: Int) -> Exact? {
  if text.is_empty() { Exact.of_int(if_blank) } else { Exact.parse(text) }
}

fn parse_shape(text: Str) -> Shape? {
  if text.is_empty() { return :scalar }

  match text.lower_ascii().cut('x') {
    (points, none) => :curve(try parse_axis_size(points))
    (rows, some(columns)) => :map(try parse_axis_size(rows), try parse_axis_size(columns))
  }
}

fn parse_axis_size(text: Str) -> AxisSize? { AxisSize.of(try text.trim().parse_digits(10)) }

fn parse_decimals(text: Str) -> Decimals? { Decimals.of(try text.parse_digits(10)) }
