// Whole reports on scalars and unmapped bytes.
import decoding/sample_images { images_of }
import server/scenarios { run_command }
import symbols/sample_table { header }
import /src/main { compare_only, report_of, with_tool, write_inputs }

test "identical images have only a summary" with scenarios {
  symbols = "{header}\nidle_speed,0x0,u8,,10,,rpm,,ann@example.com\n"
  images = images_of("idle_speed: 80  unmapped: 0x6162")
  expected = """
    Calibration changes
      before  old.bin  3 bytes
      after   new.bin  3 bytes
    The images are identical.

    """
  with_tool(() => { expect report_of(symbols, images) == expected })
}

test "each changed byte is reported once, in its symbol or as unmapped" with scenarios {
  symbols = """
    {header}
    odometer,0x101,u32,little,0.001,,km,,Bo@Example.com
    idle_speed,0x107,u8,,10,,rpm,,ann@example.com
    trim,0x108,i16,big,,,,,bo@example.com
    """
  images = images_of("""
    unmapped:   0x78->0x58
    odometer:   0x41424344->0x61214323
    unmapped:   0x797a->0x595a
    idle_speed: 80->85
    trim:       0xc3a9->0xc3bc
    unmapped:   0x7461 0x696c->
    """)
  expected = """
    Calibration changes
      before  old.bin  14 bytes
      after   new.bin  12 bytes
    3 symbols and 3 unmapped regions changed.
    The images differ in size, so check that both start at 0x00000100.

    == Bo@Example.com: 2 changed symbols ==

    odometer: scalar, u32 little-endian, at 0x00000101-0x00000104
      1145258.561 -> 591602.017 km

    trim: scalar, i16 big-endian, at 0x00000108-0x00000109
      -15447 -> -15428

    == ann@example.com: 1 changed symbol ==

    idle_speed: scalar, u8, at 0x00000107
      800 -> 850 rpm

    == Unmapped: 5 changed bytes that no symbol describes ==

    0x00000100: 1 byte
      78 -> 58
    0x00000105-0x00000106: 2 bytes
      79 7a -> 59 5a
    0x0000010c-0x0000010d: 2 bytes
      69 6c -> (past the end)

    """
  with_tool(() => {
    write_inputs(symbols, images)
    ran = run_command("{compare_only} --base 0x100")
    expect (ran.exit_code, ran.stdout) == (0, expected)
  })
}
