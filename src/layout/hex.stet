// Shows an image's bytes in hex.
pub module

import comparing/comparison { Comparison }
import decoding/images { Images, Side }
import decoding/span { Span, address_text }
import symbols/symbol { Symbol }

// Lists one image's bytes for the whole of each of these symbols, and for every unmapped region.
// The two sides' excerpts have the same lines, so a diff tool can set them side by side.
pub fn excerpt(comparison: Comparison, side: Side, symbols: [Symbol]) -> Text {
  var text = ""
  for symbol in symbols {
    text.add(block(comparison.images, side, symbol.name, symbol.span()))
  }

  for region in comparison.unmapped {
    text.add(block(comparison.images, side, "(unmapped)", region))
  }

  text
}

const excerpt_bytes_per_line = 16

fn block(images: Images, side: Side, title: Str, span: Span) -> Text {
  var text = "# {title}\n"
  for line in line_spans(span, excerpt_bytes_per_line) {
    text.add("{address_text(line.start)}  {hex_bytes(images.bytes_in(side, line))}\n")
  }

  text
}

internal fn hex_bytes(bytes: [u8]) -> Text {
  if bytes.is_empty() { "(past the end)" } else { bytes.map(byte => Int(byte).hex(2)).join(" ") }
}

// Cuts a span into pieces that each fit on a line.
internal fn line_spans(span: Span, bytes_per_line: Int) -> List<Span> {
  List.filled_by(span.size().ceil_div(bytes_per_line), line => {
    start = span.start + line * bytes_per_line
    Span { start, end: min(start + bytes_per_line, span.end) }
  })
}
