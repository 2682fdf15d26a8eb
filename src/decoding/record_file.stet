// Recognizes an image that was saved as lines of hex records. Such a file is longer than the image
// in it, so every symbol would fit, and its characters would pass for values.
pub module

import codec

pub table RecordFormat | title: Str {
  intel_hex            | "Intel HEX"
  s_records            | "Motorola S-records"
}

// A raw image may have a record among its strings, so only text counts.
pub fn format_of(contents: [u8]) -> RecordFormat? {
  if contents.has(0) { return none }
  text = try contents.utf8()
  text.lines().filter_map(line => format_of_line(line.trim())).first()
}

// A record's first byte is its size. Its checksum isn't checked, since a damaged file isn't a raw
// image either.
fn format_of_line(line: [u8]) -> RecordFormat? {
  match line {
    [':', ..] if is_record(line[1..], uncounted: 5) => :intel_hex
    ['S', '0'..='9', ..] if is_record(line[2..], uncounted: 1) => :s_records
    else => none
  }
}

fn is_record(digits: [u8], uncounted: Int) -> Bool {
  codec.from_hex(digits) is some(bytes) and bytes.size >= 4 and bytes[0] == bytes.size - uncounted
}

test format_of {
  ":00000001FF"          => :intel_hex
  ":0100000007AA\n:0100" => :intel_hex
  "S9030000FC\r\n"       => :s_records
  ""                     => none
  "S100"                 => none
  ":0123456789"          => none
  "serial :00000001FF"   => none
}
