pub module

// The addresses from `start` up to, but not including, `end`.
pub data Span { start: Int, end: Int } where 0 <= start < end

pub fn Span.size(self) -> Int { @end - @start }

pub fn Span.has(self, address: Int) -> Bool { @start <= address < @end }

// Both of the addresses that it shows are in the span.
pub Span is Shown {
  fn text(self) -> Text {
    if @size() == 1 {
      address_text(@start)
    } else {
      "{address_text(@start)}-{address_text(@end - 1)}"
    }
  }
}

pub fn address_text(address: Int) -> Text {
  claim if address >= 0 {
    result.starts_with("0x") and result[2..].parse_digits(16) == address
  }

  "0x{address.hex(8)}"
}

// Where a symbol or an image may start. A Size won't do, since it includes 2^56.
pub type Address = Int where 0 <= it < 1 << 56

// Reads an address in decimal, or in hex after 0x.
pub fn parse_address(text: Str) -> Address? {
  number = if text.lower_ascii().starts_with("0x") {
    text[2..].parse_digits(16)
  } else {
    text.parse_digits(10)
  }

  Address.of(try number)
}

expect "{Span { start: 16, end: 17 }}" == "0x00000010"
expect "{Span { start: 16, end: 20 }}" == "0x00000010-0x00000013"

test parse_address {
  "0x8000A0ff"         => 0x8000_a0ff
  "0X10"               => 16
  "010"                => 10
  "0x"                 => none
  "-1"                 => none
  "0xffffffffffffff"   => 0xff_ffff_ffff_ffff
  "72057594037927935"  => 0xff_ffff_ffff_ffff
  "0x100000000000000"  => none
  "72057594037927936"  => none
  "0x7fffffffffffffff" => none
}
