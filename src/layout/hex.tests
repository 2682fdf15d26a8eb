import comparing/sample_comparison { compared }
import symbols/sample_table { header }

test "an excerpt has each symbol and each unmapped region that it's given" {
  symbols = """
    {header}
    a,0x11,u16,big,,,,,ann@example.com
    b,0x14,u8,,,,,,ann@example.com
    """
  comparison = compared(symbols, Images {
    base: 0x10,
    before: [0, 0x0a, 0, 0, 0],
    after: [0xf1, 0x0a, 0xf2, 0xf3, 0xf4, 0xf5],
  })

  expect excerpt(comparison.images, :before, comparison.changed, comparison.unmapped) == """
    # a
    0x00000011  0a 00
    # b
    0x00000014  00
    # (unmapped)
    0x00000010  00
    # (unmapped)
    0x00000013  00
    # (unmapped)
    0x00000015  (past the end)

    """
}
