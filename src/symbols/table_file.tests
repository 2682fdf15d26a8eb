import ./sample_table { header }
import ./symbol { Direction }

test "every column is read" {
  [gain, warmup, spark] = parse("""
    {header}
    spark,0x20,i16,big,0.25,-10,°CA,3x4,bo@example.com
    gain,0,u8,,,,,,ann@example.com
    warmup,16,F16,Little,2,0,%,5,ann@example.com
    """).symbols
    else panic("there are three rows")

  expect (gain.name, gain.address, gain.shape, gain.end()) == ("gain", 0, :scalar, 1)
  expect gain.scaling.physical_text(:unsigned(7)) == "7"
  expect warmup.encoding == Encoding { element: :f16, order: :little }
  expect (warmup.shape, warmup.end()) == (:curve(5), 26)
  expect spark.encoding == Encoding { element: :i16, order: :big }
  expect (spark.shape, spark.end(), spark.units) == (:map(3, 4), 0x38, "°CA")
  expect spark.scaling.physical_text(:signed(6)) == "-8.5"
  expect spark.owner.as_str() == "bo@example.com"
}

test "a spreadsheet's export is read, with its columns in any order" {
  text = "\u{feff}Owner, Name ,Comment,Address,Type,Order,Factor,Offset,Units,Axes\r\n"
    + "ann@example.com, idle ,\"slow, please\",4,u16,big,,,rpm,\r\n,,,,,,,,,\r\n"
  expect parse(text).symbols.map(symbol => symbol.name) == ["idle"]
}

test "columns that are ignored may share a heading" {
  text = "{header},Comment,Comment\nidle,4,u8,,,,,,a@b.c,slow,checked"
  expect parse(text).symbols.map(symbol => symbol.name) == ["idle"]
}

// The headings are few, so they often repeat.
table OtherColumn | heading: Str | cell: Str {
  comment         | "Comment"    | "\"one, and\ntwo\""
  small_comment   | "comment"    | "9"
  look_alike      | "factor 2"   | "3"
  empty           | ""           | "x"
  blank           | " "          | ""
}

pub const spark_row = "spark,0x20,i16,big,0.25,-10,deg,3x4,bo@example.com"

// Each addition is a position, a heading and a cell.
fn with_columns(additions: [(u8, Str, Str)]) -> Text {
  var headings = header.split(',').list(), cells = spark_row.split(',').list()
  for (position, heading, cell) in additions {
    at = Int(position) % (headings.size + 1)
    headings.insert(at, heading)
    cells.insert(at, cell)
  }

  "{headings.join(",")}\n{cells.join(",")}\n"
}

test "other columns make no difference, wherever they are" (others: List<(u8, OtherColumn)>) {
  text = with_columns(others.map(((position, other)) => (position, other.heading, other.cell)))
  [spark] = parse(text).symbols else panic("there's one row")
  expect (spark.name, spark.address, spark.shape, spark.units) == ("spark", 0x20, :map(3, 4), "deg")
  expect spark.encoding == Encoding { element: :i16, order: :big }
  expect spark.scaling.physical_text(:signed(6)) == "-8.5"
  expect spark.owner.as_str() == "bo@example.com"
}

test "a column that's used can't be there twice" (position: u8, column: Column) {
  expect parse(with_columns([
    (0, "row_axis", ""),
    (0, "column_axis", ""),
    (0, "decimals", ""),
    (position, " {column.name.upper_ascii()}", "1"),
  ])) fails TableError.repeated_column(_)
}

// How one letter of a heading is written.
table Letter | is_capital: Bool | after: Str {
  small      | false            | ""
  capital    | true             | ""
  spaced     | false            | " "
  hyphened   | true             | "-"
  scored     | false            | "_"
  all_three  | true             | "_ -"
}

fn spelled(column: Column, spelling: [Letter; 10]) -> Text {
  var heading = ""
  for at, byte in column.name.replace("_", "").bytes {
    heading.push_char(Char(if spelling[at].is_capital { byte.upper_ascii() } else { byte }))
    heading.add(spelling[at].after)
  }

  heading
}

// These use every column, in the order of `Column.all`.
const full_rows = """
  spark,0x20,i16,big,0.25,-10,deg,3x4,bo@example.com,load,speed,2
  load,0,u8,,,,,3,ann@example.com,,,
  speed,3,u8,,,,,4,ann@example.com,,,
  """

test "case, spaces, hyphens and underscores make no difference to a heading" (
  spellings: [[Letter; 10]; 12],
) {
  headings = Column.all.map(column => spelled(column, spellings[Int(column)]))
  [_, _, spark] =
    parse("{headings.join(",")}\n{full_rows}").symbols else panic("there are three rows")
  expect (spark.name, spark.address, spark.shape, spark.units) == ("spark", 0x20, :map(3, 4), "deg")
  expect spark.encoding == Encoding { element: :i16, order: :big }
  expect spark.scaling.physical_text(:signed(6)) == "-8.5"
  expect spark.owner.as_str() == "bo@example.com"
  expect spark.row_axis == "load" and spark.column_axis == "speed" and spark.decimals == 2
}

test "two headings that match one column are refused" (column: Column, spelling: [Letter; 10]) {
  text = "{spelled(column, spelling)},{Column.all.map(other => other.name).join(",")}"
  expect refusal_of(text) == "the header has more than one column called {column.name}"
}

test "a misspelled heading is ignored" {
  heading = each("row_axes", "row.axis", "row", "rowaxis2", "-")
  expect parse("{heading},{header}\nspeed,{spark_row}").symbols[0].row_axis is none
}

test "the header may have either axis's column without the other" {
  direction = each(Direction.all)
  symbol_table = parse("""
     {direction.name.upper_ascii()}_Axis,{header}
     engine speed ,spark,0,u8,,,,,2x2,a@b.c
    ,engine speed,4,u8,,,,,2,a@b.c
    """)
  for other in Direction.all {
    axis = symbol_table.axis(symbol_table.symbols[0], other)
    expect axis?.address == if other == direction { some(4) } else { none }
  }
}

fn decimals_of(element: Str, cell: Str) -> Decimals? {
  parse(" Decimals,{header}\n{cell},a,0,{element},big,,,,,a@b.c").symbols[0].decimals
}

test "decimals is blank, or a number from 0 to 15" {
  element = each("u8", "i64", "f16", "f32")
  for places in 0..=15 { expect decimals_of(element, "{places}") == places }
  expect decimals_of(element, " 02 ") == 2
  expect decimals_of(element, "") is none and decimals_of(element, " ") is none
}

test "any other decimals is refused, even for a float" {
  cell = each(
    "16",
    "-1",
    "-0",
    "+2",
    "2.0",
    "2.",
    "1e1",
    "0x2",
    "1_0",
    "1 0",
    "two",
    "٢",
    "9".repeat(30),
  )
  expect decimals_of(each("u8", "f16", "f32"), cell) fails TableError.bad_cell(2, :decimals, _, _)
}

expect parse("{header}\n{spark_row}").symbols[0].decimals is none

pub fn refusal_of(text: Str) -> Text {
  _ = parse(text) catch e { return "{e}" }
  "accepted"
}

fn refusal(rows: Str) -> Text { refusal_of("{header}\n{rows}") }

test refusal {
  ""                                         => "accepted"
  "a,0,u24,big,,,,,a@b.c"                    => "line 2: type should be u8, i8, u16, i16, u32, i32, u64, i64, f16 or f32, but is \"u24\""
  "a,0,u8,,,,,,a@b.c\na,1,u8,,,,,,a@b.c"     => "line 3: there's already a symbol called a"
  "a,0,u16,big,,,,,a@b.c\nb,1,u8,,,,,,a@b.c" => "a (0x00000000-0x00000001) overlaps b (0x00000001)"
}

fn refused_column(row: Str) -> Column? {
  _ = parse("{header}\n{row}") catch TableError.bad_cell(_, column, _, _) { return column }
  none
}

test refused_column {
  ",0,u8,,,,,,a@b.c"                  => :name
  "\"a\nb\",0,u8,,,,,,a@b.c"          => :name
  "a,-4,u8,,,,,,a@b.c"                => :address
  "a,0,u16,,,,,,a@b.c"                => :order
  "a,0,u8,,0.0,,,,a@b.c"              => :factor
  "a,0,u8,,,ten,,,a@b.c"              => :offset
  "a,0,u8,,,,\u{1b}[2J,,a@b.c"        => :units
  "a,0,u8,,,,,0,a@b.c"                => :axes
  "a,0,u8,,,,,2x2x2,a@b.c"            => :axes
  "a,0,u8,,,,,2x100000001,a@b.c"      => :axes
  "a,0,u8,,,,,,"                      => :owner
  "a,0,u8,,,,,,a@b.c d@e.f"           => :owner
  "a,0,u8,,,,,,jörg@example.de"       => :owner
  "a,0x100000000000000,u8,,,,,,a@b.c" => :address
  "a,0xffffffffffffff,u64,big,,,,100000000x100000000,a@b.c" => none
}

expect parse("") fails TableError.missing_column(:name)
expect parse(header.replace("factor", "facter")) fails TableError.missing_column(:factor)
expect parse("{header}\na,0,u8") fails csv.ParseError { line: 2, .. }
expect parse("{header}\na,0,u8,,,,,,a@b.c,d@e.f") fails csv.ParseError { line: 2, .. }
expect parse("{header}\n \n,,\n").symbols.is_empty()
