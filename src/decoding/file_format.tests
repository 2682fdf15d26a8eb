import codec
import ./record_writer { RecordStyle, record }

test format_of {
  ":00000001FF"            => :intel_hex
  ":0100000007AA\n:0100"   => :intel_hex
  "S9030000FC\r\n"         => :s_records
  ""                       => none
  "S100"                   => none
  ":0123456789"            => none
  "serial :00000001FF"     => :intel_hex
  "serial no. :00000001FF" => none
  "S9030000FC:00000001FF"  => :s_records
  "S1020000"               => none
  "\u{7f}ELF"              => :elf
  "\u{7f}ELF\n:00000001FF" => :elf
  " \u{7f}ELF"             => none
}

test "one line that's a record is enough in text, however its lines end" {
  (end, comment) = (each("\n", "\r\n", "\r"), "; a comment that is longer than the record")
  expect format_of("{comment}{end} :00000001FF {end}{comment}") == :intel_hex
  expect format_of("\u{feff}S9030000FC{end}{comment}") == :s_records
  expect format_of("{comment}{end}:00000001FF0{end}") is none
  expect format_of("{comment}{end}:00000001FF{end}\u{0}") is none
}

// A record, and what follows it. One that lacks its last digit isn't whole.
data Piece { style: RecordStyle, bytes: List<u8>, is_whole: Bool, digits_after: List<u8> }

test "a file is refused just if more than half of it is whole records, apart from 00 and ff" (
  pieces: List<Piece>,
) {
  // The first byte keeps it from being text.
  var file: List<u8> = [0x90], in_records = 0, others = 1
  for piece in pieces {
    whole = record(piece.style, 0, piece.bytes.first_items(250))
    counted = if piece.is_whole { whole.size } else { 0 }
    text = if piece.is_whole {
      whole + codec.hex(piece.digits_after)
    } else {
      whole[..whole.size - 1]
    }

    file += concat([text.bytes[..3], piece.style.padding_bytes(), text.bytes[3..]])
    in_records += counted
    others += text.size - counted
  }

  title = pieces.first_where(piece => piece.is_whole)?.style.title()
  expect format_of(file)?.title == if in_records > others { title } else { none }
  if in_records <= others { return }

  file.grow_by(in_records - others - 1, 0x90)
  expect format_of(file)?.title == title
  file.push(0x90)
  expect format_of(file) is none
}
