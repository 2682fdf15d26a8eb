// Writes Intel HEX and S-records, for the tests that expect them to be refused.
pub module

import codec

pub type RecordSize = Int where 1 <= it <= 32
pub type AddressSize = Int where 2 <= it <= 4

pub table LineEnd | text: Str {
  lf              | "\n"
  cr_lf           | "\r\n"
  cr              | "\r"
  lf_cr           | "\n\r"
  next_line       | "\u{85}"
  record_mark     | "\u{1e}"
  zero            | "\u{0}"
  space           | " "
  nothing         | ""
}

pub type TextEncoding = utf8 | marked_utf8 | latin1 | utf16_little | utf16_big

// The ways that tools differ when they write an image as records.
pub data RecordStyle {
  motorola_address_size: AddressSize?,  // It's none for Intel HEX.
  record_size: RecordSize,
  is_upper_case: Bool,
  line_end: LineEnd,
  encoding: TextEncoding,
  has_comment: Bool,
  padding: List<Bool>,  // It's true for ff, and false for 00.
}

pub fn RecordStyle.title(self) -> Str {
  if @motorola_address_size is none { "Intel HEX" } else { "Motorola S-records" }
}

pub fn RecordStyle.padding_bytes(self) -> List<u8> {
  @padding.map(is_erased => if is_erased { u8(0xff) } else { 0 })
}

pub fn record(style: RecordStyle, address: Int, bytes: [u8]) -> Text {
  at = u32(address).be_bytes()
  (mark, fields, total) = if style.motorola_address_size is some(size) {
    ("S{size - 1}", concat([[u8(size + bytes.size + 1)], at[4 - size..], bytes]), 0xff)
  } else {
    (":", concat([[u8(bytes.size)], at[2..], [0], bytes]), 0)
  }

  digits = codec.hex(fields + [u8.wrap(total - fields.sum(byte => Int(byte)))])
  mark + if style.is_upper_case { digits.upper_ascii() } else { digits }
}

pub fn as_records(style: RecordStyle, image: [u8]) -> List<u8> {
  var lines: List<Text> = if style.has_comment { ["; révision B"] } else { [] }
  for at in 0..image.size by style.record_size {
    lines.push(record(style, at, image[at..].first_items(style.record_size)))
  }

  text = lines.join(style.line_end.text)
  latin1 = text.char_list().map(char => u8(Int(char)))
  encoded = match style.encoding {
    :utf8 => concat([text])
    :marked_utf8 => concat(["\u{feff}", text])
    :latin1 => latin1
    :utf16_little => concat([[0xff, 0xfe], latin1.flat_map(byte => [byte, 0])])
    :utf16_big => concat([[0xfe, 0xff], latin1.flat_map(byte => [0, byte])])
  }

  encoded + style.padding_bytes()
}
