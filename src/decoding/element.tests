fn decoded(element: ElementType, order: ByteOrder, bytes: [u8]) -> Raw {
  Encoding { element, order }.decode(bytes)
}

test "integers are read from all of their bytes, in their order" {
  expect decoded(:u8, :big, [0xfe]) == :unsigned(254)
  expect decoded(:i8, :little, [0xfe]) == :signed(-2)
  expect decoded(:u16, :little, [0x34, 0x12]) == :unsigned(0x1234)
  expect decoded(:u16, :big, [0x34, 0x12]) == :unsigned(0x3412)
  expect decoded(:i16, :little, [0x00, 0x80]) == :signed(-32_768)
  expect decoded(:i16, :big, [0x00, 0x80]) == :signed(128)
  expect decoded(:u32, :little, [1, 2, 3, 0xf4]) == :unsigned(0xf403_0201)
  expect decoded(:i32, :big, [0xff, 0xff, 0xfe, 0x0c]) == :signed(-500)
  expect decoded(:u64, :big, [0xff, 2, 3, 4, 5, 6, 7, 8]) == :unsigned(0xff02_0304_0506_0708)
  expect decoded(:i64, :little, [0, 0, 0, 0, 0, 0, 0, 0x80]) == :signed(Int.min_value())
}

test "floats are read as IEEE 754 has them" {
  expect decoded(:f16, :big, [0x3e, 0x00]) == :half(F16.from_f32(1.5))
  expect decoded(:f16, :little, [0xff, 0xfb]) == :half(F16.from_f32(-65_504.0))
  expect decoded(:f32, :big, [0xc1, 0x48, 0, 0]) == :single(-12.5)
  expect decoded(:f32, :little, [0, 0, 0x48, 0xc1]) == :single(-12.5)
  expect decoded(:f32, :big, [0xff, 0xff, 0xff, 0xff]) == :single_nan(0xffff_ffff)
}

test "only a NaN's bits are read as a NaN" {
  expect decoded(:f32, :big, [0, 0, 0, 0]) == :single(0.0)
  expect decoded(:f32, :big, [0x80, 0, 0, 0]) is :single(zero) and zero.bits() == 0x8000_0000
  expect decoded(:f32, :big, [0, 0, 0, 1]) is :single(tiny) and tiny > 0.0
  expect decoded(:f32, :big, [0x7f, 0x7f, 0xff, 0xff]) == :single(F32.max_value())
  expect decoded(:f32, :big, [0x7f, 0x80, 0, 0]) == :single(F32.infinity())
  expect decoded(:f32, :big, [0xff, 0x80, 0, 0]) == :single(-F32.infinity())
  expect decoded(:f32, :big, [0x7f, 0x80, 0, 1]) == :single_nan(0x7f80_0001)
  expect decoded(:f32, :big, [0xff, 0x80, 0, 1]) == :single_nan(0xff80_0001)
}

test "any element is encoded as the bytes that it came from" (encoding: Encoding, source: [u8; 8]) {
  bytes = source[..encoding.element.size]
  expect encoding.encode(encoding.decode(bytes)) == bytes
}

test "every 16-bit float survives the round trip" {
  encoding = Encoding { element: :f16, order: each(ByteOrder.all) }
  for bits in 0..65_536 {
    bytes = u16(bits).be_bytes()
    expect encoding.encode(encoding.decode(bytes)) == bytes
  }
}

test "NaNs, infinities, -0 and subnormals survive the round trip" {
  bits: u32 = each(0x7fc0_0000, 0x7f80_0001, 0xffff_ffff, 0x7f80_0000, 0xff80_0000, 0x8000_0000, 1)
  encoding = Encoding { element: :f32, order: :big }
  expect encoding.encode(encoding.decode(bits.be_bytes())) == bits.be_bytes()
}
