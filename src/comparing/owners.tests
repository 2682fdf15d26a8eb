import symbols/sample_table { header }
import symbols/table_file

test "an owner has one group, however their address is capitalized" {
  symbol_table = table_file.parse("""
    {header}
    a,0,u8,,,,,,Bo@Example.com
    b,1,u8,,,,,,ann@example.com
    c,2,u8,,,,,,bo@example.com
    """)
  groups = group(symbol_table.symbols)
    .map(owned => "{owned.owner.as_str()} {owned.symbols.map(symbol => symbol.name).join(" ")}")
  expect groups == ["Bo@Example.com a c", "ann@example.com b"]
}

test "addresses that differ in more than case are different owners" {
  other = each(
    "ann@example.org",
    "ann@mail.example.com",
    "anna@example.com",
    "a.nn@example.com",
    "ann+cal@example.com",
  )
  symbol_table = table_file.parse("""
    {header}
    a,0,u8,,,,,,ann@example.com
    b,1,u8,,,,,,{other}
    """)
  expect group(symbol_table.symbols).map(owned => copy owned.owner.as_str())
    == ["ann@example.com", other]
}
