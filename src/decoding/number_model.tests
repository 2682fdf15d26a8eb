// README.md's rules for showing a float and for rounding an integer, word for word, in slow
// arithmetic on fractions. It shares no code with the program.
import big { Integer }
import half { F16 }
import ./element { Raw }

pub type Exponent = Int where -12 <= it <= 6

// A factor or an offset, which is `digits * 10^exponent`.
pub data Scientific { digits: i32, exponent: Exponent }

pub fn Scientific.text(self) -> Text { "{@digits}e{@exponent}" }

// Returns none for anything but a finite float that isn't zero.
pub fn physical_text(raw: Raw, factor: Scientific, offset: Scientific) -> Text? {
  (stored, neighbors) = try with_neighbors(raw)
  times = scaled(factor.digits, 10, factor.exponent)
  plus = scaled(offset.digits, 10, offset.exponent)
  exact = stored.mul(times).add(plus)

  var places = 0
  loop {
    unit = scaled(1, 10, -places)
    units = exact.div(unit).rounded()
    entered = Fraction { top: units, bottom: unit.bottom }.sub(plus).div(times)
    if neighbors.all(other => entered.sub(stored).is_smaller_than(entered.sub(other))) {
      return units_text(units, places)
    }

    places += 1
  }
}

// The rule for an integer that has `decimals`.
pub fn fixed_text(stored: i128, factor: Scientific, offset: Scientific, places: Size) -> Text {
  exact = Fraction { top: Integer.from_i128(stored), bottom: Integer.from_int(1) }.mul(
    scaled(factor.digits, 10, factor.exponent)
  ).add(scaled(offset.digits, 10, offset.exponent))
  units_text(exact.div(scaled(1, 10, -places)).rounded(), places)
}

fn units_text(units: Integer, places: Int) -> Text {
  var digits = units.abs().decimal().pad_start(places + 1, '0')
  if places > 0 { digits.insert(digits.size - places, ".") }
  if units.sign() < 0 { "-{digits}" } else { digits }
}

fn with_neighbors(raw: Raw) -> (Fraction, [Fraction; 2])? {
  match raw {
    :half(x) if x.to_f32().is_finite() and x.to_f32() != 0.0 => {
      [below, above] = [x.bits() - 1, x.bits() + 1]
      (
        value_of(x.to_f32(), 16),
        [value_of(F16.from_bits(below).to_f32(), 16), value_of(F16.from_bits(above).to_f32(), 16)],
      )
    }
    :single(x) if x.is_finite() and x != 0.0 => (
      value_of(x, 128),
      [value_of(F32.from_bits(x.bits() - 1), 128), value_of(F32.from_bits(x.bits() + 1), 128)],
    )
    else => none
  }
}

// IEEE 754 overflows to infinity where it would round to 2^overflow_exponent.
fn value_of(x: F32, overflow_exponent: Int) -> Fraction {
  if not x.is_finite() {
    return scaled(if x > 0.0 { 1 } else { -1 }, 2, overflow_exponent)
  }

  (fraction, exponent) = x.frexp()
  scaled(fraction.ldexp(24).to_int() else panic("it's below 2^24"), 2, exponent - 24)
}

data Fraction { top: Integer, bottom: Integer }

// Returns `n * base^exponent`.
fn scaled(n: Int, base: Int, exponent: Int) -> Fraction {
  Fraction {
    top: Integer.from_int(base).pow(max(exponent, 0)).mul_int(n),
    bottom: Integer.from_int(base).pow(max(-exponent, 0)),
  }
}

fn Fraction.add(self, other: Fraction) -> Fraction {
  top = @top.mul(other.bottom).add(other.top.mul(@bottom))
  Fraction { top, bottom: @bottom.mul(other.bottom) }
}

fn Fraction.sub(self, other: Fraction) -> Fraction {
  @add(Fraction { top: other.top.neg(), bottom: other.bottom })
}

fn Fraction.mul(self, other: Fraction) -> Fraction {
  Fraction { top: @top.mul(other.top), bottom: @bottom.mul(other.bottom) }
}

fn Fraction.div(self, other: Fraction) -> Fraction {
  @mul(Fraction { top: other.bottom, bottom: other.top })
}

// It ignores signs.
fn Fraction.is_smaller_than(self, other: Fraction) -> Bool {
  ratio = @div(other)
  ratio.top.magnitude.compare(ratio.bottom.magnitude) < 0
}

// A tie goes away from zero.
fn Fraction.rounded(self) -> Integer {
  (top, bottom) = (@top.abs(), @bottom.abs())
  division =
    top.mul_int(2).add(bottom).div_rem_floor(bottom.mul_int(2)) else panic("no factor is 0")
  division.quotient.mul_int(@top.sign() * @bottom.sign())
}
