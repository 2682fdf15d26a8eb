// Turns a stored value into the physical one that an engineer reads.
pub module

import ./element { Raw }
import ./exact { Exact }

// physical = raw * factor + offset. A factor of zero would hide every change.
pub type Scaling { factor: Exact, offset: Exact }

pub fn Scaling.of(factor: Exact, offset: Exact) -> Scaling? {
  if factor.sign() == 0 { none } else { Scaling { factor, offset } }
}

// Two different values of one type never get the same text, so a NaN shows its bits, and a
// negative zero is marked.
pub fn Scaling.physical_text(self, raw: Raw) -> Text {
  match raw {
    :unsigned(n) => @scaled_text(Exact.of_int(n))
    :signed(n) => @scaled_text(Exact.of_int(n))
    :half(x) if x.to_f32().is_nan() => "NaN(0x{Int(x.bits()).hex(4)})"
    :half(x) => @float_text(x.to_f32())
    :single(x) => @float_text(x)
    :single_nan(bits) => "NaN(0x{Int(bits).hex(8)})"
  }
}

fn Scaling.scaled_text(self, raw: Exact) -> Text { "{raw.times(@factor).plus(@offset)}" }

const negative_zero_bits: u32 = 0x8000_0000

fn Scaling.float_text(self, x: F32) -> Text {
  if not x.is_finite() {
    return if (x > 0.0) == (@factor.sign() > 0) { "inf" } else { "-inf" }
  }

  if x.bits() == negative_zero_bits { return "{@offset}(-0)" }

  // These are the fewest digits that identify the float, so one that was entered as 0.1 shows so.
  @scaled_text(Exact.parse(x.without_exponent()) else panic("a finite float prints as a decimal"))
}
