import half { F16 }
import ./number_model { Scientific }
import ./element { Encoding }

fn scaling(factor: Str, offset: Str) -> Scaling {
  some(exact_factor) = Exact.parse(factor) else panic("that's a number")
  some(exact_offset) = Exact.parse(offset) else panic("that's a number")
  Scaling.of(exact_factor, exact_offset) else panic("the factor isn't zero")
}

fn shown(raw: Raw, factor: Str, offset: Str) -> Text { scaling(factor, offset).physical_text(raw) }

test shown {
  :unsigned(3), "0.1", "0"                    => "0.3"
  :unsigned(180), "0.75", "-48"               => "87"
  :signed(-5), "-0.0078125", "0"              => "0.0390625"
  :unsigned(0xffff_ffff_ffff_ffff), "10", "1" => "184467440737095516151"
  :single(0.1), "3", "0"                      => "0.3"
  :single(1.5e-7), "1", "0"                   => "0.00000015"
  :single(-0.0), "1", "40"                    => "40(-0)"
  :single(F32.infinity()), "1", "0"           => "inf"
  :single(F32.infinity()), "-2", "0"          => "-inf"
  :single_nan(0xffff_ffff), "1", "0"          => "NaN(0xffffffff)"
  :half(F16.from_bits(0x3e00)), "2", "1"      => "4"
  :half(F16.from_bits(0xfc00)), "1", "0"      => "-inf"
  :half(F16.from_bits(0x7e01)), "1", "0"      => "NaN(0x7e01)"
}

fn half(x: F32) -> Raw { :half(F16.from_f32(x)) }

test "a float is scaled from its exact value" {
  expect shown(half(1.0009765625), "1024", "0") == "1025"
  expect shown(:single(2_147_483_648.0), "1", "-2147483648") == "0"
  expect shown(:single(1e20), "1", "0") == "100000002004087734272"
  expect shown(half(65_504.0), "1", "0") == "65504"
}

test "a float has the fewest places that stand for it in its own type" {
  expect shown(half(0.1), "1", "0") == "0.1"
  expect shown(:single(0.1), "1", "0") == "0.1"
  expect shown(half(264.25), "1", "0") == "264.3"

  // 65520 would overflow, and 65519 wouldn't.
  expect shown(half(65_504.0), "0.0125", "0") == "818.8"
  expect shown(half(65_504.0), "0.0125", "0.0125") == "819"

  // The float below a power of two is nearer than the one above.
  expect shown(half(1024.0), "1", "0.3") == "1024.3"
  expect shown(half(1024.0), "1", "0.7") == "1025"
}

test "a float that rounds to zero has no sign" {
  expect shown(:single(-0.1), "1", "0.1") == "0"
  expect shown(half(0.1), "1", "-0.1") == "0"
}

test "a float is shown at the limits of a factor and an offset" {
  expect shown(:single(0.1), "1e-400", "1e400") == "1{"0".repeat(400)}.{"0".repeat(400)}1"
  expect shown(half(0.1), "-1e400", "1e-400") == "-999755859375{"0".repeat(387)}"
}

expect Scaling.of(Exact.of_int(0), Exact.of_int(1)) is none

test "no two 16-bit floats are shown alike" {
  scale = scaling("0.001", "1000")
  var seen = Set<Text>()
  for bits in 0..65_536 {
    seen.add(scale.physical_text(:half(F16.from_bits(u16(bits)))))
  }

  expect seen.size == 65_536
}

test "one flipped bit always shows" (encoding: Encoding, source: [u8; 8], bit: u8) {
  before = source[..encoding.element.size]
  var after = copy before
  after[Int(bit) / 8 % after.size] ^= 1 << (bit % 8)

  scale = scaling("-1e-9", "1e9")
  expect scale.physical_text(encoding.decode(before)) != scale.physical_text(encoding.decode(after))
}

fn reads_back(bits: u32) -> Bool {
  number = F32.from_bits(bits)
  not number.is_finite() or shown(:single(number), "1", "0").to_f32() == number
}

// So no other float can be shown like it.
test "the text of a 32-bit float reads back as that float" (sign_and_fraction: u32) {
  for exponent in 1..255 {
    expect reads_back((sign_and_fraction & 0x807f_ffff) | (u32(exponent) << 23))
  }

  expect reads_back(sign_and_fraction & 0x007f_ffff)
}

fn expect_as_in_model(raw: Raw, factor: Scientific, offset: Scientific) {
  if factor.digits == 0 { return }
  expected = number_model.physical_text(raw, factor, offset) else return
  expect shown(raw, factor.text(), offset.text()) == expected
}

test "every 16-bit float is shown by the rule" {
  (factor, offset) = each(
    (Scientific { digits: 1, exponent: 0 }, Scientific { digits: 0, exponent: 0 }),
    (Scientific { digits: -125, exponent: -4 }, Scientific { digits: 5, exponent: -1 }),
  )
  for bits in 0..65_536 {
    expect_as_in_model(:half(F16.from_bits(u16(bits))), factor, offset)
  }
}

test "any float is shown by the rule, whatever its factor and offset" (
  bits: u32,
  factor: Scientific,
  offset: Scientific,
) {
  // The ends of an exponent's range are where the gaps between floats change.
  for exponent in 0..31 {
    for fraction in [bits & 0x83ff, 0, 0x3ff] {
      half_bits = u16(fraction) | (u16(exponent) << 10)
      expect_as_in_model(:half(F16.from_bits(half_bits)), factor, offset)
    }
  }

  for exponent in [0, 1, 2, 127, 150, 254, (bits >> 23) % 255] {
    for fraction in [bits & 0x807f_ffff, 0, 0x7f_ffff] {
      expect_as_in_model(:single(F32.from_bits(fraction | (u32(exponent) << 23))), factor, offset)
    }
  }
}

fn fixed(raw: Raw, factor: Str, offset: Str, places: Size) -> Text {
  scaling(factor, offset).fixed_text(raw.integer(), places)
}

// In the first two, rounding the product before adding the offset would give 0.00 and 0.02.
test fixed {
  :unsigned(1), "0.004", "0.004", 2                 => "0.01"
  :signed(-1), "-0.005", "0.005", 2                 => "0.01"
  :unsigned(0xffff_ffff_ffff_ffff), "0.015", "0", 2 => "276701161105643274.23"
  :signed(Int.min_value()), "0.1", "0.3", 0         => "-922337203685477581"
}

test "any integer is rounded by the rule, whatever its factor and offset" (
  unsigned: u64,
  signed: Int,
  factor: Scientific,
  offset: Scientific,
) {
  if factor.digits == 0 { return }
  for places in 0..=15 {
    expect fixed(:unsigned(unsigned), factor.text(), offset.text(), places)
      == number_model.fixed_text(unsigned, factor, offset, places)
    expect fixed(:signed(signed), factor.text(), offset.text(), places)
      == number_model.fixed_text(signed, factor, offset, places)
  }
}

fn distinct_places(factor: Str) -> Size { scaling(factor, "0").distinct_places() }

test distinct_places {
  "250"    => 0
  "1.000"  => 0
  "0.999"  => 1
  "-0.10"  => 1
  "0.0015" => 3
  "1e-400" => 400
}

test "with enough places, neighboring integers are never rounded alike" (
  n: i32,
  factor: Scientific,
  offset: Scientific,
) {
  if factor.digits == 0 { return }
  scale = scaling(factor.text(), offset.text())
  places = scale.distinct_places() + each(0..3)
  expect scale.fixed_text(n, places) != scale.fixed_text(Int(n) + 1, places)
}
