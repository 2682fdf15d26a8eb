fn reprinted(text: Str) -> Text {
  if Exact.parse(text) is some(number) { "{number}" } else { "refused" }
}

test reprinted {
  "12"      => "12"
  "+100"    => "100"
  "-0.250"  => "-0.25"
  "-0"      => "0"
  ".5"      => "0.5"
  "5."      => "5"
  "1.5e-3"  => "0.0015"
  "1.25E+3" => "1250"
}

test "what isn't a number is refused" {
  text = each("", "-", ".", "e3", "1e", "1e401", "1.2.3", "1,5", "--1", "-+1", ".-1", "nan", "0x10")
  expect reprinted(text) == "refused"
}

test "an exponent is within 400 either way" {
  expect reprinted("1e400") == "1" + "0".repeat(400)
  expect reprinted("1e-400") == "0." + "0".repeat(399) + "1"
  expect reprinted("1e-401") == "refused"
}

type Milli = Decimal(3)
type Micro = Decimal(6)

fn exact(text: Str) -> Exact { Exact.parse(text) else panic("that's a number") }

test "products and sums agree with fixed-point arithmetic" (a: i16, b: i16, c: i32) {
  answer = exact("{Milli.units(a)}").times(exact("{Milli.units(b)}")).plus(exact("{c}e-2"))
  expected = Micro.units(Int(a) * b + Int(c) * 10_000)
  expect "{answer}" == expected.text().without_trailing_zeros()
}

fn fixed(text: Str, places: Size) -> Text { exact(text).fixed_text(places) }

test fixed {
  "40.33355712890625", 3 => "40.334"
  "1.005", 2             => "1.01"
  "-1.005", 2            => "-1.01"
  "1.00499", 2           => "1.00"
  "9.996", 2             => "10.00"
  "14", 2                => "14.00"
  "1e2", 0               => "100"
  "-0.5", 0              => "-1"
  "-0.4", 0              => "0"
  "-0.004", 2            => "0.00"
  "-0.004", 15           => "-0.004000000000000"
  "-1e-400", 15          => "0.000000000000000"
}
