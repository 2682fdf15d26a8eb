import comparing/sample_comparison { compared }
import decoding/images { Images }
import symbols/sample_table { header }

const three_symbols = """
  {header}
  a,0x10,u8,,,,,,bo@example.com
  b,0x11,u8,,,,,,ann@example.com
  c,0x12,u8,,,,,,bo@example.com
  """

fn report_of(before: [u8], after: [u8]) -> Text {
  names = ImageNames { before: "old.bin", after: "new.bin" }
  full_report(compared(three_symbols, Images { base: 0x10, before, after }), names)
}

test "symbols are grouped by owner, and unmapped regions come last" {
  after: [u8] = [1, 2, 3, 0xff, 0, 1, 2, 3, 4, 5, 6, 7, 8, 9]
  expect report_of([0; 7], after) == """
    Calibration changes
      before  old.bin   7 bytes
      after   new.bin  14 bytes
    3 symbols and 2 unmapped regions changed.
    The images differ in size, so check that both start at 0x00000010.

    == bo@example.com: 2 changed symbols ==

    a: scalar, u8, at 0x00000010
      0 -> 1

    c: scalar, u8, at 0x00000012
      0 -> 3

    == ann@example.com: 1 changed symbol ==

    b: scalar, u8, at 0x00000011
      0 -> 2

    == Unmapped: 10 changed bytes that no symbol describes ==

    0x00000013: 1 byte
      00 -> ff
    0x00000015-0x0000001d: 9 bytes
      00 00 -> 01 02 03 04 05 06 07 08
      (past the end) -> 09

    """
}

test "the report says when nothing changed" {
  expect report_of([0; 4], [0; 4]).ends_with("\nThe images are identical.\n")
}
