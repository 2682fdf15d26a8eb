// Tables that the command refuses, and what it says of them.
import server/scenarios { remove_file, run_command, write_file }
import symbols/sample_table { header }
import /src/main { compare_and_mail, compare_only, refused, symbols_csv, with_tool }

test "an overlap is refused before the images are even read" with scenarios {
  with_tool(() => {
    write_file("symbols.csv", "{symbols_csv}\nstray,5,u8,,,,,,ann@example.com")
    remove_file("old.bin")
    expect run_command(compare_only)
      == refused("symbols.csv: warmup (0x00000002-0x00000005) overlaps stray (0x00000005)")
  })
}

test "a symbol on a map's last byte is an overlap" with scenarios {
  symbols = """
    {header}
    spark,0x0,u16,big,,,,2x2,ann@example.com
    stray,0x7,u8,,,,,,ann@example.com
    """
  with_tool(() => {
    write_file("symbols.csv", symbols)
    expect run_command(compare_only)
      == refused("symbols.csv: spark (0x00000000-0x00000007) overlaps stray (0x00000007)")
  })
}

test "two spellings of one heading are refused by the column's name" with scenarios {
  symbols = "{header},row axis,Row-Axis\nidle_speed,0x0,u8,,10,,rpm,,ann@example.com,,\n"
  with_tool(() => {
    write_file("symbols.csv", symbols)
    expect run_command(compare_only)
      == refused("symbols.csv: the header has more than one column called row_axis")
  })
}

test "a wrong axis is refused before the images are even read" with scenarios {
  start = """
    {header},row_axis,column_axis
    speed,0x0,u8,,100,-3200,rpm,4,ann@example.com,,
    boost_limit,0x4,u8,,2,,kPa,4,cy@example.com,speed,
    """
  with_tool(() => {
    remove_file("old.bin")
    write_file("symbols.csv", "{start}\nspark,0x8,u8,,0.5,-30,deg,3x4,bo@example.com,speed,speed")
    expect run_command(compare_and_mail) == refused(
      "symbols.csv: spark can't have speed as its row_axis: that has 4 points, and needs 3"
    )

    write_file("symbols.csv", "{start}\nwastegate,0x8,u8,,,,%,4,cy@example.com,Speed,")
    expect run_command(compare_only)
      == refused("symbols.csv: wastegate can't have Speed as its row_axis: no symbol has that name")

    write_file("symbols.csv", "{start}\nwastegate,0x8,u8,,,,%,4,cy@example.com,boost_limit,")
    expect run_command(compare_only) == refused(
      "symbols.csv: wastegate can't have boost_limit as its row_axis: that names an axis itself"
    )

    // No name has a control character, and none reaches the terminal.
    write_file("symbols.csv", "{start}\nwastegate,0x8,u8,,,,%,4,cy@example.com,\u{1b}[2Jspeed,")
    ran = run_command(compare_only)
    expect ran.exit_code == 2 and ran.stderr.contains("wastegate") and not ran.stderr.has(0x1b)
  })
}

test "a wrong decimals is refused by its line and column" with scenarios {
  start = "{header},decimals\nidle,0x0,u8,,,,rpm,,ann@example.com,"
  should = "decimals should be nothing, or a whole number from 0 to 15"
  with_tool(() => {
    write_file("symbols.csv", "{start}16\n")
    expect run_command(compare_and_mail) == refused("symbols.csv: line 2: {should}, but is \"16\"")

    write_file("symbols.csv", "{start}\ngain,0x1,f16,big,,,,,ann@example.com,2.0\n")
    expect run_command(compare_only) == refused("symbols.csv: line 3: {should}, but is \"2.0\"")
  })
}

const swallowed_row =
  "a cell runs over several lines, and seems to hold another row. A stray quote may be the cause"

test "ditto marks that swallow a row are refused by the line where they start" with scenarios {
  symbols = """
    {header},note
    idle_speed,0x0,u8,,10,,rpm,,ann@example.com,see the plan
    boost_limit,0x1,u8,,2,,kPa,,cy@example.com,"
    throttle_limit,0x2,u8,,,,%,,cy@example.com,"

    """
  with_tool(() => {
    write_file("symbols.csv", symbols)
    expect run_command(compare_and_mail) == refused("symbols.csv: line 3: {swallowed_row}")
  })
}

test "a header that swallows a row is refused too" with scenarios {
  symbols = """
    {header},note,"
    idle_speed,0x0,u8,,10,,rpm,,ann@example.com,",ok

    """
  with_tool(() => {
    write_file("symbols.csv", symbols)
    expect run_command(compare_only) == refused("symbols.csv: line 1: {swallowed_row}")
  })
}
