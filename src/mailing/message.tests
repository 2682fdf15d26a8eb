import comparing/sample_comparison { compared }
import decoding/images { Images }
import decoding/span { address_text }
import symbols/sample_table { header }
import symbols/symbol { Decimals }

// Returns each owner's mail, in the report's order.
fn mails(comparison: Comparison) -> List<Mail> {
  sender = smtp.Address.parse("tool@example.com") else panic("that's an address")
  names = ImageNames { before: "old.bin", after: "new.bin" }
  owners.group(comparison.changed).map(owned => compose(comparison, names, sender, owned))
}

fn mail_to_ann() -> Mail {
  symbols = """
    {header}
    fuel,0x100,u16,big,,,,9,ann@example.com
    idle,0x112,u8,,,,,,ann@example.com
    boost,0x113,u8,,,,,,bo@example.com
    """
  var after = List.filled(18, u8(0)) + [0x11, 0x22, 0x33, 0x44]
  after[17] = 7
  before = List.filled(18, u8(0)) + [0x11, 0, 0]
  mails(compared(symbols, Images { base: 0x100, before, after }))[0]
}

test "a mail has its owner's changed symbols and the unmapped regions" {
  mail = mail_to_ann()
  expect mail.validate() succeeds
  expect mail.subject == "Calibration changes: 1 of your symbols in new.bin"
  expect mail.text == """
    Calibration changes
      before  old.bin  21 bytes
      after   new.bin  22 bytes
    2 symbols and 1 unmapped region changed.
    The images differ in size, so check that both start at 0x00000100.

    == ann@example.com: 1 changed symbol ==

    fuel: curve, u16 big-endian, at 0x00000100-0x00000111
      1 of 9 points changed
      point  before  after
        [8]       0      7

    == Unmapped: 2 changed bytes that no symbol describes ==

    0x00000114-0x00000115: 2 bytes

    """
}

test "both hex excerpts are attached" {
  [before, after] = mail_to_ann().attachments else panic("there are two")
  expect (before.name, after.name) == ("before-hex.txt", "after-hex.txt")
  expect before.bytes.utf8_lossy() == """
    # fuel
    0x00000100  00 00 00 00 00 00 00 00 00 00 00 00 00 00 00 00
    0x00000110  00 00
    # (unmapped)
    0x00000114  00

    """
  expect after.bytes.utf8_lossy() == """
    # fuel
    0x00000100  00 00 00 00 00 00 00 00 00 00 00 00 00 00 00 00
    0x00000110  00 07
    # (unmapped)
    0x00000114  33 44

    """
}

type RunSize = Int where 1 <= it <= 1200
type GapSize = Int where 1 <= it <= 3

// Code that was rebuilt: runs of changed bytes, with gaps between them that stayed the same.
data Rebuild { run: RunSize, gap: GapSize, is_only_in_new_image: Bool }

// The unmapped bytes go from aa to bb. Ann's curve comes first, and is larger than the limit.
fn rebuilt(rebuild: Rebuild, changed_bytes: Int) -> Comparison {
  var before = List.filled(1500, u8(0x11)) + [0x33], after = List.filled(1500, u8(0x22)) + [0x44]
  for at in 0..changed_bytes {
    if not rebuild.is_only_in_new_image {
      gap = if at > 0 and at % rebuild.run == 0 { rebuild.gap } else { 0 }
      before.grow_by(gap, 0)
      after.grow_by(gap, 0)
      before.push(0xaa)
    }

    after.push(0xbb)
  }

  symbols = """
    {header}
    fuel,0,u8,,,,,1500,ann@example.com
    boost,1500,u8,,,,,,bo@example.com
    """
  compared(symbols, Images { base: 0, before, after })
}

test "a mail has all of up to 1,000 unmapped bytes, and only counts more" (rebuild: Rebuild) {
  for changed_bytes in [1, 999, 1000, 1001, 5000] {
    comparison = rebuilt(rebuild, changed_bytes)
    mail = mails(comparison)[0]
    carried = if changed_bytes <= 1000 { changed_bytes } else { 0 }
    [before, after] =
      mail.attachments.map(file => file.bytes.utf8_lossy()) else panic("there are two")
    expect before.count(" aa") == if rebuild.is_only_in_new_image { 0 } else { carried }
    expect after.count(" bb") == carried
    expect (before.count(" 11"), after.count(" 22"), after.count(" 44")) == (1500, 1500, 0)

    count = changed_bytes.with_noun("changed byte")
    (_, some(listing)) = mail.text.cut_text("== Unmapped: {count} that no symbol describes ==\n\n")
      else panic("every mail has the count")
    regions = if rebuild.is_only_in_new_image { 1 } else { changed_bytes.ceil_div(rebuild.run) }
    if changed_bytes <= 1000 {
      expect listing.count("\n") == regions and listing.starts_with("0x000005dd")
    } else {
      within = "0x000005dd-{address_text(comparison.images.after.size - 1)}"
      expect listing
        == "Too many to mail: {regions.with_noun("region")} within {within}. The report lists them all.\n"
    }
  }
}

test "a mail shows somebody else's breakpoints, but has no entry or excerpt for their axis" {
  symbols = """
    {header},row_axis
    limit,0,u8,,,,,2,ann@example.com,speed
    speed,2,u8,,100,,rpm,2,bo@example.com,
    """
  images = Images { base: 0, before: [1, 2, 10, 20], after: [1, 2, 10, 25] }
  mail = mails(compared(symbols, images))[0]
  expect mail.subject == "Calibration changes: 1 of your symbols in new.bin"
  expect mail.text.ends_with("""
    2 symbols and 0 unmapped regions changed.

    == ann@example.com: 1 changed symbol ==

    limit: curve, u8, at 0x00000000-0x00000001
      points by speed, in rpm: 1 of 2 breakpoints moved
        [1] 2000 -> 2500
      0 of 2 points changed

    """)
  expect mail.attachments.map(file => file.bytes.utf8_lossy())
    == ["# limit\n0x00000000  01 02\n", "# limit\n0x00000000  01 02\n"]
}

// Cy's symbol uses Ann's axis. Each of the three cells is a symbol's decimals.
fn mails_with_decimals(cells: [Text], before: [u8], after: [u8]) -> List<Mail> {
  symbols = """
    {header},row_axis,decimals
    load,0,u8,,0.001,,,2,ann@example.com,,{cells[0]}
    idle,2,i8,,0.015,,,,bo@example.com,,{cells[1]}
    limit,3,u8,,0.25,,,2,cy@example.com,load,{cells[2]}
    """
  mails(compared(symbols, Images { base: 0, before, after }))
}

test "a mail's numbers are rounded, but never so as to hide a change" {
  [_, to_bo, to_cy] = mails_with_decimals(["1", "2", "0"], [1, 200, 67, 0, 0], [4, 200, 69, 0, 0])
    else panic("all three are mailed")
  expect to_bo.text.contains("\n  1.01 -> 1.04\n")
  expect to_cy.text.contains("\n    [0] 0.001 -> 0.004\n")
}

test "decimals make no difference to who's mailed, about which symbols, or to the excerpts" (
  decimals: [Decimals?; 3],
  before: [u8; 6],
  flips: [Bool; 6],
) {
  after = List.filled_by(6, at => if flips[at] { before[at] ^ 1 } else { before[at] })
  cells = decimals.map(places => places.map(count => "{count}") else "")
  rounded = mails_with_decimals(cells, before, after)
  plain = mails_with_decimals(["", "", ""], before, after)
  expect rounded.size == plain.size
  for at, mail in rounded {
    expect mail.to[0].address.as_str() == plain[at].to[0].address.as_str()
    expect mail.subject == plain[at].subject
    expect unindented_lines(mail.text) == unindented_lines(plain[at].text)
    expect mail.attachments.map(file => file.bytes) == plain[at].attachments.map(file => file.bytes)
  }
}

fn unindented_lines(text: Str) -> List<Str> {
  text.lines().filter(line => not line.starts_with(" "))
}
