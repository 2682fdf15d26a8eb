// Decimal numbers with exact arithmetic. A float would show 3 * 0.1 as 0.30000000000000004, and
// couldn't tell two neighboring 64-bit values apart.
pub module

import big { Integer, Nat }

// The number is `digits / 10^places`.
pub type Exact { digits: Integer, places: Size }

// This is past the range of a 64-bit float, and keeps a typo from asking for gigabytes of zeros.
const max_exponent = 400

pub fn Exact.of_int(n: i128) -> Exact { Exact { digits: Integer.from_i128(n), places: 0 } }

pub fn Exact.power_of_two(exponent: Int) -> Exact {
  if exponent >= 0 {
    Exact { digits: Integer.from_int(1).shl(exponent), places: 0 }
  } else {
    Exact { digits: Integer.from_int(5).pow(-exponent), places: -exponent }
  }
}

// Reads a number such as 12, -0.25 or 1.5e-3.
pub fn Exact.parse(text: Str) -> Exact? {
  lowered = text.lower_ascii()
  (mantissa, exponent_text) = lowered.cut('e')
  exponent = try (exponent_text else "0").to_int()
  if not (-max_exponent <= exponent <= max_exponent) { return none }

  is_negative = mantissa.starts_with("-")
  unsigned = mantissa.strip_prefix("-") else mantissa.trim_prefix("+")
  (whole, after_point) = unsigned.cut('.')
  fraction = after_point else ""
  all_digits = "{whole}{fraction}"
  if not all_digits.bytes.all(byte => byte.is_digit()) { return none }

  digits = Integer.from_sign_and_magnitude(is_negative, try Nat.parse_decimal(all_digits))
  places = fraction.size - exponent
  if places >= 0 {
    Exact { digits, places }
  } else {
    Exact { digits: shifted(digits, -places), places: 0 }
  }
}

// Returns `digits * 10^count`.
fn shifted(digits: Integer, count: Size) -> Integer {
  if count == 0 { digits } else { digits.mul(Integer.from_int(10).pow(count)) }
}

pub fn Exact.sign(self) -> Int { @digits.sign() }

pub fn Exact.times(self, other: Exact) -> Exact {
  Exact { digits: @digits.mul(other.digits), places: @places + other.places }
}

pub fn Exact.times_int(self, n: Int) -> Exact {
  Exact { digits: @digits.mul_int(n), places: @places }
}

pub fn Exact.plus(self, other: Exact) -> Exact {
  if @places < other.places { return other.plus(self) }

  Exact { digits: @digits.add(shifted(other.digits, @places - other.places)), places: @places }
}

pub fn Exact.minus(self, other: Exact) -> Exact { @plus(other.times_int(-1)) }

// The ends may be in either order, and aren't between themselves.
pub fn Exact.is_between(self, one_end: Exact, other_end: Exact) -> Bool {
  @minus(one_end).sign() * @minus(other_end).sign() < 0
}

// A tie goes away from zero.
pub fn Exact.rounded(self, places: Size) -> Exact {
  if places >= @places { return self }

  unit = Integer.from_int(10).pow(@places - places)
  Exact { digits: @digits.div_rounded(unit, :half_up) else panic("a power of ten isn't 0"), places }
}

// The place of the first digit that isn't zero. It's 3 for 0.005, and 0 for 1 or more.
pub fn Exact.first_digit_place(self) -> Size {
  max(@places + 1 - @digits.magnitude.decimal().size, 0)
}

// Rounds to this many places, and writes them all, even zeros at the end.
pub fn Exact.fixed_text(self, places: Size) -> Text {
  number = @rounded(places)
  with_point(shifted(number.digits, places - number.places), places)
}

// It has no exponent, and no zeros at the end of a fraction.
pub Exact is Shown {
  fn text(self) -> Text {
    var text = with_point(@digits, @places)
    if @places > 0 {
      while text.ends_with("0") { _ = text.pop() }
      if text.ends_with(".") { _ = text.pop() }
    }

    text
  }
}

// Writes `digits / 10^places`, with every one of those places.
fn with_point(digits: Integer, places: Size) -> Text {
  padded = digits.magnitude.decimal().pad_start(places + 1, '0')
  point = padded.size - places
  sign = if digits.negative { "-" } else { "" }
  if places == 0 { "{sign}{padded}" } else { "{sign}{padded[..point]}.{padded[point..]}" }
}
