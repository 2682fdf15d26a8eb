// The exact value of a float, and which numbers stand for it.
import half { F16 }
import ./exact { Exact }

// A finite float that isn't zero. A number stands for it if it's strictly between its two edges,
// which are halfway to the next floats of its type. The largest float's outer edge is where
// numbers start to overflow.
internal data Float { value: Exact, inner_edge: Exact, outer_edge: Exact }

internal fn Float.of_half(x: F16) -> Float {
  require x.to_f32().is_finite(), x.to_f32() != 0.0

  of_fields(x.to_f32() < 0.0, x.bits() & 0x7fff, fraction_bits: 10, bias: 15)
}

internal fn Float.of_single(x: F32) -> Float {
  require x.is_finite(), x != 0.0

  of_fields(x < 0.0, x.bits() & 0x7fff_ffff, fraction_bits: 23, bias: 127)
}

// `bits` has IEEE 754's exponent and fraction.
fn of_fields(is_negative: Bool, bits: Int, fraction_bits: Int, bias: Int) -> Float {
  leading_one = 1 << fraction_bits
  (exponent, fraction) = (bits / leading_one, bits % leading_one)
  significand = if exponent == 0 { fraction } else { leading_one + fraction }

  // It's counted in quarters of the gap to the next float, since the gap below a power of two is
  // half as wide, unless the floats there are subnormal.
  quarter = Exact.power_of_two(max(exponent, 1) - bias - fraction_bits - 2)
    .times_int(if is_negative { -1 } else { 1 })
  inward = if fraction == 0 and exponent > 1 { 1 } else { 2 }
  Float {
    value: quarter.times_int(4 * significand),
    inner_edge: quarter.times_int(4 * significand - inward),
    outer_edge: quarter.times_int(4 * significand + 2),
  }
}
