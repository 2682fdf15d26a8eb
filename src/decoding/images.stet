// The two images, and the bytes at each address.
pub module

import ./span { Address, Span }

pub type Side = before | after

// Both start at the address `base`. One may be longer than the other.
pub data Images { base: Address, before: List<u8>, after: List<u8> }

pub fn Images.bytes(self, side: Side) -> [u8] {
  claim result == if side is :before { @before } else { @after }

  match side {
    :before => @before
    :after => @after
  }
}

// The address after the longer image's last byte.
pub fn Images.end(self) -> Int { @base + max(@before.size, @after.size) }

pub fn Images.has(self, side: Side, span: Span) -> Bool {
  claim result == every address in span.start..span.end { 0 <= address - @base < @bytes(side).size }

  @base <= span.start and span.end <= @base + @bytes(side).size
}

// A byte that only one of the images has counts as changed.
pub fn Images.differ_at(self, address: Int) -> Bool {
  spec at = address - @base
  spec in_before = 0 <= at < @before.size
  spec in_after = 0 <= at < @after.size
  claim result
    == if in_before and in_after { @before[at] != @after[at] } else { in_before or in_after }

  address >= @base and @before.get(address - @base) != @after.get(address - @base)
}

// Returns as much of the span as that image has, which is less if the image ends first.
pub fn Images.bytes_in(self, side: Side, span: Span) -> [u8] {
  require span.start >= @base
  spec from = span.start - @base
  claim result.size == max(0, min(span.size(), @bytes(side).size - from))
  claim every at, byte in result { byte == @bytes(side)[from + at] }

  bytes = @bytes(side)
  bytes[min(span.start - @base, bytes.size)..min(span.end - @base, bytes.size)]
}

pub fn Images.differ_in(self, span: Span) -> Bool {
  claim result == any address in span.start..span.end { @differ_at(address) }

  for address in span.start..span.end {
    if @differ_at(address) { return true }
  }

  false
}

test "a byte that only one image has is a change" {
  images = Images { base: 10, before: [1, 2], after: [1, 3, 0] }
  expect [9, 10, 11, 12, 13].map(at => images.differ_at(at)) == [false, false, true, true, false]
  expect images.bytes_in(:before, Span { start: 11, end: 13 }) == [2]
  expect images.bytes_in(:after, Span { start: 11, end: 13 }) == [3, 0]
}
