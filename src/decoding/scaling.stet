// Turns a stored value into the physical one that an engineer reads.
pub module

import ./element { Raw }
import ./exact { Exact }
import ./float { Float }

// physical = raw * factor + offset. A factor of zero would hide every change.
pub type Scaling { factor: Exact, offset: Exact }

pub fn Scaling.of(factor: Exact, offset: Exact) -> Scaling? {
  if factor.sign() == 0 { none } else { Scaling { factor, offset } }
}

// Two different values of one type never get the same text, so a NaN shows its bits, and a
// negative zero is marked.
pub fn Scaling.physical_text(self, raw: Raw) -> Text {
  match raw {
    :unsigned(n) => "{@scaled(Exact.of_int(n))}"
    :signed(n) => "{@scaled(Exact.of_int(n))}"
    :half(x) if x.to_f32().is_nan() => "NaN(0x{Int(x.bits()).hex(4)})"
    :half(x) => @zero_or_infinity_text(x.to_f32()) else "{@shortest_number(Float.of_half(x))}"
    :single(x) => @zero_or_infinity_text(x) else "{@shortest_number(Float.of_single(x))}"
    :single_nan(bits) => "NaN(0x{Int(bits).hex(8)})"
  }
}

// Rounds a stored integer's physical value to this many places, and writes them all.
pub fn Scaling.fixed_text(self, stored: i128, places: Size) -> Text {
  @scaled(Exact.of_int(stored)).fixed_text(places)
}

// With this many places or more, no two integers are rounded alike, since they're a factor apart.
pub fn Scaling.distinct_places(self) -> Size { @factor.first_digit_place() }

fn Scaling.scaled(self, raw: Exact) -> Exact { raw.times(@factor).plus(@offset) }

const negative_zero_bits: u32 = 0x8000_0000

fn Scaling.zero_or_infinity_text(self, x: F32) -> Text? {
  if not x.is_finite() {
    return if (x > 0.0) == (@factor.sign() > 0) { "inf" } else { "-inf" }
  }

  if x.bits() == negative_zero_bits { return "{@offset}(-0)" }
  if x == 0.0 { "{@offset}" } else { none }
}

// Returns the physical value, rounded to the fewest places at which it still stands for the float.
fn Scaling.shortest_number(self, float: Float) -> Exact {
  physical = @scaled(float.value)
  (inner, outer) = (@scaled(float.inner_edge), @scaled(float.outer_edge))

  // The search can skip to the place just before the first digit of the gap to the next float. Both
  // edges are within half a unit of that place, so a shorter number that's between them is also
  // what rounding to that place gives.
  gap = outer.minus(physical).times_int(2)
  var places = max(gap.first_digit_place() - 1, 0)

  // This ends at the latest when nothing is rounded away.
  loop {
    number = physical.rounded(places)
    if number.is_between(inner, outer) { return number }
    places += 1
  }
}
