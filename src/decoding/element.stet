// One stored number: its type, its byte order, and how it's read from bytes and written back.
pub module

import half { F16 }

// The cases are named as the symbol table spells them.
pub table ElementType | size: Int {
  u8                  | 1
  i8                  | 1
  u16                 | 2
  i16                 | 2
  u32                 | 4
  i32                 | 4
  u64                 | 8
  i64                 | 8
  f16                 | 2
  f32                 | 4
}

// Code and claims both go by the sizes above, so this says that each is what its type's name says.
claim every element: ElementType { element.name[1..] == "{8 * element.size}" }

pub type ByteOrder = little | big

// An element's value before it's scaled. An F32 forgets which NaN it is, so those keep their bits
// in a case of their own. They're common, since erased flash reads as one.
pub type Raw = unsigned(u64) | signed(Int) | half(F16) | single(F32) | single_nan(bits: u32)

pub fn Raw.is_nan(self) -> Bool {
  match self {
    :unsigned(_) | :signed(_) | :single(_) => false
    :half(x) => x.to_f32().is_nan()
    :single_nan(_) => true
  }
}

// An i128 has room for both a u64 and an i64.
pub fn Raw.integer(self) -> i128 {
  proved require self is :unsigned(_) | :signed(_)
  claim (self is :unsigned(n) and result == n) or (self is :signed(n) and result == n)

  match self {
    :unsigned(n) => n
    :signed(n) => n
    else => panic("every caller has an integer")
  }
}

// Compares two values of one type as numbers, so -0 isn't below 0. Neither may be a NaN.
pub fn Raw.is_below(self, other: Raw) -> Bool {
  match (self, other) {
    (:unsigned(a), :unsigned(b)) => a < b
    (:signed(a), :signed(b)) => a < b
    (:half(a), :half(b)) => a.to_f32() < b.to_f32()
    (:single(a), :single(b)) => a < b
    else => panic("both are numbers of one type")
  }
}

pub data Encoding { element: ElementType, order: ByteOrder }

// The number that the bytes spell in this order, without a sign.
pub spec fn stored_number(bytes: [u8], order: ByteOrder) -> Int {
  match order {
    :little => little_endian(bytes)
    :big => big_endian(bytes)
  }
}

// Whether `raw` is what an element of this type means when its bits spell `number`.
pub spec fn is_meaning(raw: Raw, element: ElementType, number: Int) -> Bool {
  match element {
    :u8 | :u16 | :u32 | :u64 => raw is :unsigned(n) and n == number
    :i8 => raw is :signed(n) and n == twos_complement(number, 0x80)
    :i16 => raw is :signed(n) and n == twos_complement(number, 0x8000)
    :i32 => raw is :signed(n) and n == twos_complement(number, 0x8000_0000)
    :i64 => raw is :signed(n) and n == twos_complement(number, 1 << 63)
    :f16 => raw is :half(x) and x.bits() == number
    :f32 if spells_single_nan(number) => raw is :single_nan(n) and n == number
    :f32 => raw is :single(x) and x.bits() == number
  }
}

// IEEE 754: whatever its sign, a NaN has an exponent of all ones and a fraction that isn't 0.
spec fn spells_single_nan(number: Int) -> Bool { number % 0x8000_0000 > 0x7f80_0000 }

spec fn twos_complement(number: Int, sign_bit: Int) -> Int {
  if number < sign_bit { number } else { number - 2 * sign_bit }
}

pub fn Encoding.decode(self, bytes: [u8]) -> Raw {
  require bytes.size == @element.size
  claim is_meaning(result, @element, stored_number(bytes, @order))

  word = read_word(bytes, @order)
  match @element {
    :u8 | :u16 | :u32 | :u64 => :unsigned(word)
    :i8 => :signed(i8.wrap(word))
    :i16 => :signed(i16.wrap(word))
    :i32 => :signed(i32.wrap(word))
    :i64 => :signed(Int.wrap(word))
    :f16 => :half(F16.from_bits(u16(word)))
    :f32 => decode_single(u32(word))
  }
}

fn decode_single(bits: u32) -> Raw {
  number = F32.from_bits(bits)
  if number.is_nan() { :single_nan(bits) } else { :single(number) }
}

// Returns the bytes of a value that `decode` gave for this encoding.
pub fn Encoding.encode(self, raw: Raw) -> List<u8> {
  word: u64 = match raw {
    :unsigned(n) => n
    :signed(n) => u64.wrap(n)  // This is its two's complement.
    :half(x) => x.bits()
    :single(x) => x.bits()
    :single_nan(bits) => bits
  }

  write_word(word, @element.size, @order)
}

pub proof fn encoding_undoes_decoding(encoding: Encoding, bytes: [u8]) {
  require bytes.size == encoding.element.size
  claim encoding.encode(encoding.decode(bytes)) == bytes
}

fn read_word(bytes: [u8], order: ByteOrder) -> u64 {
  require bytes.size is 1 | 2 | 4 | 8
  claim result == stored_number(bytes, order)

  word: u64? = match (bytes.size, order) {
    (1, _) => bytes[0]
    (2, :little) => bytes.le16(0).map(n => u64(n))
    (2, :big) => bytes.be16(0).map(n => u64(n))
    (4, :little) => bytes.le32(0).map(n => u64(n))
    (4, :big) => bytes.be32(0).map(n => u64(n))
    (_, :little) => bytes.le64(0)
    (_, :big) => bytes.be64(0)
  }

  word else panic("the size was matched")
}

// Returns the low `size` bytes of `word`.
fn write_word(word: u64, size: Int, order: ByteOrder) -> List<u8> {
  require 1 <= size <= 8

  match order {
    :little => copy word.le_bytes()[..size]
    :big => copy word.be_bytes()[8 - size..]
  }
}
