// Recognizes an image that was saved as hex records, or as ELF. Such a file is longer than the
// image in it, so every symbol would fit, and its characters or headers would pass for values.
pub module

pub table FileFormat | title: Str {
  intel_hex          | "Intel HEX"
  s_records          | "Motorola S-records"
  elf                | "ELF"
}

// Returns none for a raw image.
pub fn format_of(contents: [u8]) -> FileFormat? {
  if contents.starts_with("\u{7f}ELF") { return :elf }
  format_of_text(contents) else format_of_most(contents)
}

// A raw image may have a record among its strings, so one on a line of its own only counts in text.
fn format_of_text(contents: [u8]) -> FileFormat? {
  if contents.has(0) { return none }
  text = try contents.utf8()
  for up_to_lf in text.trim_prefix("\u{feff}").split('\n') {
    for line in up_to_lf.trim().split('\r') {
      trimmed = line.trim()
      if record_at_start(trimmed) is some(record) and record.size == trimmed.size {
        return record.format
      }
    }
  }

  none
}

// If more than half of the file is in records, returns the first one's format.
fn format_of_most(contents: [u8]) -> FileFormat? {
  half = contents.count(is_counted) / 2

  // This settles nearly every raw image, several times as fast as the search would.
  if contents.count(could_be_in_record) <= half { return none }

  rest = contents.filter(is_counted)
  var first: FileFormat? = none, in_records = 0

  // Records can't overlap, since none starts with a hex digit.
  for at in 0..rest.size {
    record = record_at_start(rest[at..]) else continue
    first = first else record.format
    in_records += record.size
  }

  if in_records > half { first } else { none }
}

// Padding doesn't count, and nor do the zeros that UTF-16 puts between a record's characters.
fn is_counted(byte: u8) -> Bool { byte != 0 and byte != 0xff }

fn could_be_in_record(byte: u8) -> Bool { byte is '0'..='9' | 'A'..='F' | 'a'..='f' | ':' | 'S' }

// The size is in characters.
data Record { format: FileFormat, size: Int }

const hex_digits = ascii_set("0123456789ABCDEFabcdef")

// A record's first byte is its size. Its checksum isn't checked, since a damaged file isn't a raw
// image either.
fn record_at_start(text: [u8]) -> Record? {
  (format, mark_size, uncounted) = match text {
    [':', ..] => (FileFormat.intel_hex, 1, 5)
    ['S', '0'..='9', ..] => (FileFormat.s_records, 2, 1)
    else => return none
  }

  size_digits = try text.slice(mark_size, mark_size + 2)
  bytes = uncounted + try size_digits.parse_digits(16)
  size = mark_size + 2 * bytes
  digits = try text.slice(mark_size, size)
  if bytes >= 4 and digits.all(digit => hex_digits.has(digit)) {
    Record { format, size }
  } else {
    none
  }
}
