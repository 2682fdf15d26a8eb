// The columns of a symbol table, and the headings that name them.
pub module

pub type Column =
  | name
  | address
  | type
  | order
  | factor
  | offset
  | units
  | axes
  | owner
  | row_axis
  | column_axis
  | decimals

// The header has to name all the others, or a misspelled `factor` would quietly mean 1.
internal fn Column.is_optional(self) -> Bool { self is :row_axis | :column_axis | :decimals }

internal type Header {
  internal readonly columns: List<Column?>,  // What each heading names.
  positions: List<Int?>,  // Where each of `Column.all` is, so that no row has to search.
}

internal fn Header.of(headings: [Text]) -> Header {
  columns = headings.map(heading => column_of(heading))
  Header { columns, positions: Column.all.map(column => columns.find(column)) }
}

internal fn Header.width(self) -> Int { @columns.size }

// Returns none if the header leaves the column out.
internal fn Header.position(self, column: Column) -> Int? { @positions[Int(column)] }

// Returns none for a column that's ignored.
fn column_of(heading: Str) -> Column? {
  key = heading_key(heading)
  Column.all.first_where(column => heading_key(column.name) == key)
}

fn heading_key(heading: Str) -> Text {
  heading.trim().lower_ascii().replace(" ", "").replace("-", "").replace("_", "")
}
