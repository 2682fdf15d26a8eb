// Decimal numbers that are never rounded. A float would show 3 * 0.1 as 0.30000000000000004, and
// couldn't tell two neighboring 64-bit values apart.
pub module

import big { Integer, Nat }

// The number is `digits / 10^places`.
pub type Exact { digits: Integer, places: Size }

// This is past the range of a 64-bit float, and keeps a typo from asking for gigabytes of zeros.
const max_exponent = 400

pub fn Exact.of_int(n: i128) -> Exact { Exact { digits: Integer.from_i128(n), places: 0 } }

// Reads a number such as 12, -0.25 or 1.5e-3.
pub fn Exact.parse(text: Str) -> Exact? {
  lowered = text.lower_ascii()
  (mantissa, exponent_text) = lowered.cut('e')
  exponent = try (exponent_text else "0").to_int()
  if not (-max_exponent <= exponent <= max_exponent) { return none }

  is_negative = mantissa.starts_with("-")
  unsigned = mantissa.strip_prefix("-") else mantissa.trim_prefix("+")
  (whole, after_point) = unsigned.cut('.')
  fraction = after_point else ""
  all_digits = "{whole}{fraction}"
  if not all_digits.bytes.all(byte => byte.is_digit()) { return none }

  digits = Integer.from_sign_and_magnitude(is_negative, try Nat.parse_decimal(all_digits))
  places = fraction.size - exponent
  if places >= 0 {
    Exact { digits, places }
  } else {
    Exact { digits: shifted(digits, -places), places: 0 }
  }
}

// Returns `digits * 10^count`.
fn shifted(digits: Integer, count: Size) -> Integer { digits.mul(Integer.from_int(10).pow(count)) }

pub fn Exact.sign(self) -> Int { @digits.sign() }

pub fn Exact.times(self, other: Exact) -> Exact {
  Exact { digits: @digits.mul(other.digits), places: @places + other.places }
}

pub fn Exact.plus(self, other: Exact) -> Exact {
  places = max(@places, other.places)
  digits = shifted(@digits, places - @places).add(shifted(other.digits, places - other.places))
  Exact { digits, places }
}

// It has no exponent, and no zeros at the end of a fraction.
pub Exact is Shown {
  fn text(self) -> Text {
    digits = @digits.magnitude.decimal().pad_start(@places + 1, '0')
    point = digits.size - @places
    var end = digits.size
    while end > point and digits[end - 1] == '0' { end -= 1 }

    sign = if @digits.negative { "-" } else { "" }
    if end == point {
      "{sign}{digits[..point]}"
    } else {
      "{sign}{digits[..point]}.{digits[point..end]}"
    }
  }
}
