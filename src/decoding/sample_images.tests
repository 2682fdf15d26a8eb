// Lets a test write both images at once, so that its reader sees which bytes changed.
pub module

import codec
import ./images { Images }

// Each word is a byte in decimal, or several bytes in hex after 0x, in the order they're stored.
// `62->64` is a change, and `62->` or `->64` is in only one image. A word like `speed:` is a label.
pub fn images_of(text: Str) -> Images {
  var images = Images { base: 0, before: [], after: [] }
  for word in text.words() {
    if word.ends_with(":") { continue }
    (before, after) = word.cut_text("->")
    images.before += bytes_of(before)
    images.after += bytes_of(after else before)
  }

  images
}

fn bytes_of(word: Str) -> List<u8> {
  if word.is_empty() { return [] }
  if word.strip_prefix("0x") is some(digits) {
    codec.from_hex(digits) else panic("that's hex")
  } else {
    [u8(word.to_int() else panic("that's a number"))]
  }
}

expect images_of("speed: 1 2->3\ngain: 0x0aff->0x0b00 ->4")
  == Images { base: 0, before: [1, 2, 0x0a, 0xff], after: [1, 3, 0x0b, 0x00, 4] }
