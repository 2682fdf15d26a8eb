// Shows an image's bytes in hex.
pub module

import decoding/span { Span }

internal fn hex_bytes(bytes: [u8]) -> Text {
  if bytes.is_empty() { "(past the end)" } else { bytes.map(byte => Int(byte).hex(2)).join(" ") }
}

// Cuts a span into pieces that each fit on a line.
internal fn line_spans(span: Span, bytes_per_line: Int) -> List<Span> {
  List.filled_by(span.size().ceil_div(bytes_per_line), line => {
    start = span.start + line * bytes_per_line
    Span { start, end: min(start + bytes_per_line, span.end) }
  })
}
