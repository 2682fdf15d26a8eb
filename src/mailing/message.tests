import comparing/comparison { compare }
import decoding/images { Images }
import symbols/table_file

fn mail_to_ann() -> Mail {
  symbol_table = table_file.parse("""
    name,address,type,order,factor,offset,units,axes,owner
    fuel,0x100,u16,big,,,,9,ann@example.com
    idle,0x112,u8,,,,,,ann@example.com
    boost,0x113,u8,,,,,,bo@example.com
    """)
  var after = List.filled(18, u8(0)) + [0x11, 0x22, 0x33, 0x44]
  after[17] = 7
  compared = compare(symbol_table, Images {
    base: 0x100,
    before: List.filled(18, u8(0)) + [0x11, 0, 0],
    after,
  })

  sender = smtp.Address.parse("tool@example.com") else panic("that's an address")
  names = ImageNames { before: "old.bin", after: "new.bin" }
  compose(compared, names, sender, owners.group(compared.changed)[0])
}

test "a mail has its owner's changed symbols and the unmapped regions" {
  mail = mail_to_ann()
  expect mail.validate() succeeds
  expect mail.subject == "Calibration changes: 1 of your symbols in new.bin"
  expect mail.text == """
    Calibration changes
      before  old.bin  21 bytes
      after   new.bin  22 bytes
    2 symbols and 1 unmapped region changed.

    == ann@example.com: 1 changed symbol ==

    fuel: curve, u16 big-endian, at 0x00000100-0x00000111
      1 of 9 points changed
      point  before  after
        [8]       0      7

    == Unmapped: 2 changed bytes that no symbol describes ==

    0x00000114-0x00000115: 2 bytes

    """
}

test "both hex excerpts are attached" {
  [before, after] = mail_to_ann().attachments else panic("there are two")
  expect (before.name, after.name) == ("before-hex.txt", "after-hex.txt")
  expect before.bytes.utf8_lossy() == """
    # fuel
    0x00000100  00 00 00 00 00 00 00 00 00 00 00 00 00 00 00 00
    0x00000110  00 00
    # (unmapped)
    0x00000114  00

    """
  expect after.bytes.utf8_lossy() == """
    # fuel
    0x00000100  00 00 00 00 00 00 00 00 00 00 00 00 00 00 00 00
    0x00000110  00 07
    # (unmapped)
    0x00000114  33 44

    """
}
