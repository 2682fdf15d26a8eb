// Recognizes an image that was saved as hex records, or as ELF. Such a file is longer than the
// image in it, so every symbol would fit, and its characters or headers would pass for values.
pub module

pub table FileFormat | title: Str {
  intel_hex          | "Intel HEX"
  s_records          | "Motorola S-records"
  elf                | "ELF"
}

// Returns none for a raw image.
pub fn format_of(contents: [u8]) -> FileFormat? {
  if contents.starts_with("\u{7f}ELF") { return :elf }
  format_of_text(contents) else format_if_mostly_records(contents)
}

// A raw image may have a record among its strings, so one on a line of its own only counts in text.
fn format_of_text(contents: [u8]) -> FileFormat? {
  if contents.has(0) { return none }
  text = try contents.utf8()

  // A line ends with LF, CR or both. `lines` would miss a lone CR, and `split_in` is slower, since
  // it lists every line first.
  for up_to_lf in text.trim_prefix(byte_order_mark).split('\n') {
    for line in up_to_lf.split('\r') {
      if format_of_line(line.trim()) is some(format) { return format }
    }
  }

  none
}

const byte_order_mark = "\u{feff}"

// Returns none unless the line is one record and nothing else.
fn format_of_line(line: Str) -> FileFormat? {
  record = try record_at_start(line)
  if record.size == line.size { record.format } else { none }
}

// If records make up more than half of the bytes that aren't filler, returns the first one's
// format.
fn format_if_mostly_records(contents: [u8]) -> FileFormat? {
  half = contents.count(byte => not is_filler(byte)) / 2

  // This settles nearly every raw image, several times as fast as the search would.
  if contents.count(could_be_in_record) <= half { return none }

  rest = contents.filter(byte => not is_filler(byte))
  var first: FileFormat? = none, in_records = 0

  // Records can't overlap, since none starts with a hex digit.
  for at in 0..rest.size {
    record = record_at_start(rest[at..]) else continue
    first = first else record.format
    in_records += record.size
  }

  if in_records > half { first } else { none }
}

// Filler is padding, and the zeros that UTF-16 puts between a record's characters.
fn is_filler(byte: u8) -> Bool { byte == 0 or byte == 0xff }

fn is_hex_digit(byte: u8) -> Bool { byte is '0'..='9' | 'A'..='F' | 'a'..='f' }

fn could_be_in_record(byte: u8) -> Bool { is_hex_digit(byte) or byte is ':' | 'S' }

// The size is in characters.
data Record { format: FileFormat, size: Int }

// A record is a mark, and then bytes as pairs of hex digits. The first is its size byte, which
// counts all but `overhead` of them.
data RecordLayout { format: FileFormat, mark_size: Int, overhead: Int, min_size_byte: Int }

// The mark is a colon. The size byte counts only the data, and not itself, the two bytes of the
// address, the type or the checksum.
const intel_layout = RecordLayout {
  format: :intel_hex,
  mark_size: 1,
  overhead: 5,
  min_size_byte: 0,
}

// The mark is S and a digit. The size byte counts all but itself, and there are always at least two
// bytes of address and a checksum.
const motorola_layout = RecordLayout {
  format: :s_records,
  mark_size: 2,
  overhead: 1,
  min_size_byte: 3,
}

// The checksum isn't checked, since a damaged file isn't a raw image either. This is inline
// because it's called for every line or byte, and nearly always returns at once.
inline fn record_at_start(text: [u8]) -> Record? {
  layout = match text {
    [':', ..] => intel_layout
    ['S', '0'..='9', ..] => motorola_layout
    else => return none
  }

  size_digits = try text.slice(layout.mark_size, layout.mark_size + 2)
  size_byte = try size_digits.parse_digits(16)
  if size_byte < layout.min_size_byte { return none }

  size = layout.mark_size + 2 * (size_byte + layout.overhead)
  digits = try text.slice(layout.mark_size, size)
  if digits.all(is_hex_digit) { Record { format: layout.format, size } } else { none }
}
