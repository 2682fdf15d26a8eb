// Shows an image's bytes in hex.
pub module

import decoding/images { Images, Side }
import decoding/span { Span, address_text }
import symbols/symbol { Symbol }

// Lists one image's bytes for the whole of each of these symbols and unmapped regions. The two
// sides' excerpts have the same lines, so a diff tool can set them side by side.
pub fn excerpt(images: Images, side: Side, symbols: [Symbol], regions: [Span]) -> Text {
  // It goes in a mail, which a relay has to accept however much code was rebuilt.
  proved require regions.sum(region => region.size()) <= 1000
  claim result == excerpt_of(images, side, symbols, regions)

  var text = ""
  for symbol in symbols { text.add(block(images, side, symbol.name, symbol.span())) }
  for region in regions { text.add(block(images, side, "(unmapped)", region)) }
  text
}

// An excerpt has one block for each symbol and each region, and nothing else.
pub spec fn excerpt_of(images: Images, side: Side, symbols: [Symbol], regions: [Span]) -> [u8] {
  symbols.flat_map(symbol => block_of(images, side, symbol.name, symbol.span()))
    + regions.flat_map(region => block_of(images, side, "(unmapped)", region))
}

const excerpt_bytes_per_line = 16

fn block(images: Images, side: Side, title: Str, span: Span) -> Text {
  claim result == block_of(images, side, title, span)

  var text = "# {title}\n"
  for line in line_spans(span, excerpt_bytes_per_line) {
    text.add("{address_text(line.start)}  {hex_bytes(images.bytes_in(side, line))}\n")
  }

  text
}

spec fn block_of(images: Images, side: Side, title: [u8], span: Span) -> [u8] {
  lines = lines_of(span, excerpt_bytes_per_line)
    .flat_map(line => address_text(line.start) + "  " + hex_of(images, side, line) + "\n")
  "# " + title + "\n" + lines
}

internal fn hex_bytes(bytes: [u8]) -> Text {
  claim result == spaced_hex(bytes)

  if bytes.is_empty() { "(past the end)" } else { bytes.map(byte => Int(byte).hex(2)).join(" ") }
}

// The bytes that one image has at these addresses. No report has a span below the base.
internal spec fn hex_of(images: Images, side: Side, span: Span) -> [u8] {
  if span.start < images.base { [] } else { spaced_hex(images.bytes_in(side, span)) }
}

spec fn spaced_hex(bytes: [u8]) -> [u8] {
  if bytes.size == 0 { return "(past the end)" }
  digits = "0123456789abcdef"
  bytes.map(byte => [digits[byte / 16], digits[byte % 16]]).join(" ")
}

// Cuts a span into pieces that each fit on a line.
internal fn line_spans(span: Span, bytes_per_line: Int) -> List<Span> {
  require bytes_per_line > 0
  claim result == lines_of(span, bytes_per_line)

  List.filled_by(span.size().ceil_div(bytes_per_line), line => {
    start = span.start + line * bytes_per_line
    Span { start, end: min(start + bytes_per_line, span.end) }
  })
}

internal spec fn lines_of(span: Span, width: Int) -> [Span] {
  require width > 0

  // The lines fill the span, one after another, so each of its bytes is on just one.
  claim result.size > 0
    and result[0].start == span.start
    and result[result.size - 1].end == span.end
  claim every at in 1..result.size { result[at].start == result[at - 1].end }
  claim every address in span.start..span.end {
    result[(address - span.start) / width].has(address)
  }

  range_list(0, span.size().ceil_div(width)).map(at => Span {
    start: span.start + at * width,
    end: min(span.start + (at + 1) * width, span.end),
  })
}
