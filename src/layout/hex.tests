import comparing/comparison { compare }
import symbols/table_file

test "an excerpt has each symbol and each unmapped region that it's given" {
  symbol_table = table_file.parse("""
    name,address,type,order,factor,offset,units,axes,owner
    a,0x11,u16,big,,,,,ann@example.com
    b,0x14,u8,,,,,,ann@example.com
    """)
  compared = compare(symbol_table, Images {
    base: 0x10,
    before: [0, 0x0a, 0, 0, 0],
    after: [0xf1, 0x0a, 0xf2, 0xf3, 0xf4, 0xf5],
  })

  expect excerpt(compared.images, :before, compared.changed, compared.unmapped) == """
    # a
    0x00000011  0a 00
    # b
    0x00000014  00
    # (unmapped)
    0x00000010  00
    # (unmapped)
    0x00000013  00
    # (unmapped)
    0x00000015  (past the end)

    """
}
