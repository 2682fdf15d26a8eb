import codec
import decoding/element { ElementType }
import symbols/sample_table { header }
import symbols/table_file
import ./sample_comparison { compared }

fn Comparison.names(self) -> List<Text> { @changed.map(symbol => symbol.name) }

test "a symbol with several changed bytes is reported once, from all of its bytes" {
  images = Images { base: 0, before: [0, 0, 0x01, 0xff, 9, 9], after: [0, 0, 0x02, 0x00, 9, 9] }
  comparison = compared("{header}\na,0,u32,big,,,,,a@b.c\nb,4,u16,big,,,,,a@b.c", images)
  expect comparison.names() == ["a"] and comparison.unmapped.is_empty()
  expect comparison.value(:before, comparison.changed[0], 0) == :unsigned(511)
  expect comparison.value(:after, comparison.changed[0], 0) == :unsigned(512)
}

test "a run of changed bytes is split where symbols start and end" {
  images = Images { base: 100, before: [0, 0, 0, 0, 0], after: [1, 1, 1, 1, 1, 0, 0] }
  comparison = compared("{header}\na,101,u16,big,,,,,a@b.c\nb,103,u8,,,,,,a@b.c", images)
  expect comparison.names() == ["a", "b"]
  expect comparison.unmapped == [Span { start: 100, end: 101 }, Span { start: 104, end: 107 }]
}

fn word_at(address: Int) -> SymbolTable {
  table_file.parse("{header}\na,{address},u16,big,,,,,a@b.c")
}

test "a symbol has to fit in both images" {
  images = Images { base: 100, before: [0, 0, 0], after: [0, 0] }
  expect compare(word_at(99), images) fails OutsideImage { side: :before, .. }
  expect compare(word_at(101), images) fails OutsideImage { side: :after, .. }
  expect compare(word_at(100), images) succeeds
}

type Few = Int where 0 <= it <= 3

// A gap and then a curve, with the bytes to change, counted from the start of the gap.
data Stretch { gap: Few, element: ElementType, more_points: Few, flips: List<u8> }

test "finds just the changes that were made" (
  stretches: List<Stretch>,
  base: u32,
  tail: Few,
  tail_side: Side,
) {
  var rows = "", after = List<u8>(), stray = List<Int>(), expected = List<(Text, List<Int>)>()
  for number, stretch in stretches {
    start = base + after.size
    points = stretch.more_points + 1
    rows = "s{number},{start + stretch.gap},{stretch.element},big,,,,{points},a@b.c\n" + rows

    var changed_points = List<Int>()
    size = stretch.gap + points * stretch.element.size
    for at in 0..size {
      is_flipped = stretch.flips.any(flip => Int(flip) % size == at)
      after.push(if is_flipped { 1 } else { 0 })
      if is_flipped and at < stretch.gap { stray.push(start + at) }
      if is_flipped and at >= stretch.gap {
        changed_points.push_unique((at - stretch.gap) / stretch.element.size)
      }
    }

    if not changed_points.is_empty() { expected.push(("s{number}", changed_points)) }
  }

  var images = Images { base, before: List.filled(after.size, 0), after }
  for extra in 0..tail { stray.push(base + after.size + extra) }
  if tail_side is :before { images.before.grow_by(tail, 0) } else { images.after.grow_by(tail, 0) }

  comparison = compared("{header}\n{rows}", images)
  regions = comparison.unmapped
  expect comparison.changed.map(symbol => (symbol.name, comparison.changed_elements(symbol)))
    == expected
  expect regions.flat_map(region => List.filled_by(region.size(), at => region.start + at)) == stray
  for at in 1..regions.size { expect regions[at - 1].end < regions[at].start }
}

test "a symbol changes with its own bytes and its axes', and with nothing else" {
  symbols = """
    {header},row_axis,column_axis
    both,0,u8,,,,,1x1,a@b.c,load,speed
    load,1,u8,,,,,1,a@b.c,,
    twice,2,u8,,,,,1x1,a@b.c,speed,speed
    columns,3,u8,,,,,1x1,a@b.c,,load
    speed,4,u16,big,,,,1,a@b.c,,
    points,6,u8,,,,,1,a@b.c,speed,
    plain,7,u8,,,,,1,a@b.c,,
    """
  (addresses, expected): (List<Int>, Str) = each(
    ([], ""),
    ([0], "both"),
    ([1], "both load columns"),
    ([4], "both twice speed points"),
    ([5], "both twice speed points"),
    ([6, 7], "points plain"),
    ([0, 1, 2, 4, 5], "both load twice columns speed points"),
  )
  after = List.filled_by(8, at => u8(if addresses.has(at) { 1 } else { 0 }))
  comparison = compared(symbols, Images { base: 0, before: List.filled(8, 0), after })
  expect comparison.names().join(" ") == expected and comparison.unmapped.is_empty()
}

// The points are in hex, with spaces between them.
fn is_misordered(element: ElementType, points: Str) -> Bool {
  after = codec.from_hex(points.replace(" ", "")) else panic("that's hex")
  symbols = "{header}\na,0,{element},big,,,,{after.size / element.size},a@b.c"
  comparison = compared(symbols, Images { base: 0, before: List.filled(after.size, 0), after })
  comparison.is_out_of_order(comparison.symbol_table.symbols[0])
}

test is_misordered {
  :u8, "05"                          => false
  :u8, "01 01 02 02 ff"              => false
  :u8, "01 02 02 01"                 => true
  :i8, "ff 00 01"                    => false
  :i8, "00 01 ff"                    => true
  :u64, "fffffffffffffffe ffffffffffffffff fffffffffffffffe" => true
  :u64, "0000000000000001 7fffffffffffffff 8000000000000000" => false
  :i64, "8000000000000000 7ffffffffffffffe 7fffffffffffffff" => false
  :f16, "fc00 c000 bc00 0000 8000 0000 0001 7c00 7c00" => false
  :f16, "0000 8001 0000"             => true
  :f16, "7e20"                       => true
  :f16, "3c00 4000 fe00"             => true
  :f32, "7f800000 7f800000 80000000 00000000 bf800000 ff800000" => false
  :f32, "3f800000 3f800001 3f800000" => true
  :f32, "ffffffff 3f800000"          => true
  :f32, "3f800000 7f800001 40000000" => true
}

// Each has its place among the numbers, and its bits as a float of each size.
table Point  | rank: Int | half: Str | single: Str {
  lowest     | -2        | "fc00"    | "ff800000"
  minus_one  | -1        | "bc00"    | "bf800000"
  minus_zero | 0         | "8000"    | "80000000"
  zero       | 0         | "0000"    | "00000000"
  tiny       | 1         | "0001"    | "00000001"
  highest    | 2         | "7c00"    | "7f800000"
}

test "points are in order just if sorting them, one way or the other, changes nothing" (
  first: Point,
  others: List<Point>,
) {
  drawn = [first] + others
  rising = drawn.sorted_by(point => point.rank)
  for points in [drawn, rising, rising.reversed(), rising + [first]] {
    ranks = points.map(point => point.rank)
    expected = ranks != ranks.sorted() and ranks != ranks.sorted().reversed()
    expect is_misordered(:f16, points.map(point => point.half).join(" ")) == expected
    expect is_misordered(:f32, points.map(point => point.single).join(" ")) == expected
    expect is_misordered(:i8, codec.hex(ranks.map(rank => u8.wrap(rank)))) == expected
  }
}
