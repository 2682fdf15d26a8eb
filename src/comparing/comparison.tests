import decoding/element { ElementType }
import symbols/table_file

fn table_of(rows: Str) -> SymbolTable {
  table_file.parse("name,address,type,order,factor,offset,units,axes,owner\n{rows}")
}

fn Comparison.names(self) -> List<Text> { @changed.map(symbol => symbol.name) }

test "a symbol with several changed bytes is reported once, from all of its bytes" {
  images = Images { base: 0, before: [0, 0, 0x01, 0xff, 9, 9], after: [0, 0, 0x02, 0x00, 9, 9] }
  comparison = compare(table_of("a,0,u32,big,,,,,a@b.c\nb,4,u16,big,,,,,a@b.c"), images)
  expect comparison.names() == ["a"] and comparison.unmapped.is_empty()
  expect comparison.value(:before, comparison.changed[0], 0) == :unsigned(511)
  expect comparison.value(:after, comparison.changed[0], 0) == :unsigned(512)
}

test "a run of changed bytes is split where symbols start and end" {
  images = Images { base: 100, before: [0, 0, 0, 0, 0], after: [1, 1, 1, 1, 1, 0, 0] }
  comparison = compare(table_of("a,101,u16,big,,,,,a@b.c\nb,103,u8,,,,,,a@b.c"), images)
  expect comparison.names() == ["a", "b"]
  expect comparison.unmapped == [Span { start: 100, end: 101 }, Span { start: 104, end: 107 }]
}

test "a symbol has to fit in both images" {
  images = Images { base: 100, before: [0, 0, 0], after: [0, 0] }
  expect compare(table_of("a,99,u16,big,,,,,a@b.c"), images) fails OutsideImage {
    side: :before,
    ..,
  }

  expect compare(table_of("a,101,u16,big,,,,,a@b.c"), images) fails OutsideImage {
    side: :after,
    ..,
  }

  expect compare(table_of("a,100,u16,big,,,,,a@b.c"), images) succeeds
}

type Few = Int where 0 <= it <= 3

// A gap and then a curve, with the bytes to change, counted from the start of the gap.
data Stretch { gap: Few, element: ElementType, more_points: Few, flips: List<u8> }

test "finds just the changes that were made" (
  stretches: List<Stretch>,
  base: u32,
  tail: Few,
  tail_side: Side,
) {
  var rows = "", after = List<u8>(), stray = List<Int>(), expected = List<(Text, List<Int>)>()
  for number, stretch in stretches {
    start = base + after.size
    points = stretch.more_points + 1
    rows = "s{number},{start + stretch.gap},{stretch.element},big,,,,{points},a@b.c\n" + rows

    var changed_points = List<Int>()
    size = stretch.gap + points * stretch.element.size
    for at in 0..size {
      is_flipped = stretch.flips.any(flip => Int(flip) % size == at)
      after.push(if is_flipped { 1 } else { 0 })
      if is_flipped and at < stretch.gap { stray.push(start + at) }
      if is_flipped and at >= stretch.gap {
        changed_points.push_unique((at - stretch.gap) / stretch.element.size)
      }
    }

    if not changed_points.is_empty() { expected.push(("s{number}", changed_points)) }
  }

  var images = Images { base, before: List.filled(after.size, 0), after }
  for extra in 0..tail { stray.push(base + after.size + extra) }
  if tail_side is :before { images.before.grow_by(tail, 0) } else { images.after.grow_by(tail, 0) }

  comparison = compare(table_of(rows), images)
  regions = comparison.unmapped
  expect comparison.changed.map(symbol => (symbol.name, comparison.changed_elements(symbol)))
    == expected
  expect regions.flat_map(region => List.filled_by(region.size(), at => region.start + at)) == stray
  for at in 1..regions.size { expect regions[at - 1].end < regions[at].start }
}

test "a symbol changes with its own bytes and its axes', and with nothing else" {
  symbol_table = table_file.parse("""
    name,address,type,order,factor,offset,units,axes,owner,row_axis,column_axis
    both,0,u8,,,,,1x1,a@b.c,load,speed
    load,1,u8,,,,,1,a@b.c,,
    twice,2,u8,,,,,1x1,a@b.c,speed,speed
    columns,3,u8,,,,,1x1,a@b.c,,load
    speed,4,u16,big,,,,1,a@b.c,,
    points,6,u8,,,,,1,a@b.c,speed,
    plain,7,u8,,,,,1,a@b.c,,
    """)
  (addresses, expected): (List<Int>, Str) = each(
    ([], ""),
    ([0], "both"),
    ([1], "both load columns"),
    ([4], "both twice speed points"),
    ([5], "both twice speed points"),
    ([6, 7], "points plain"),
    ([0, 1, 2, 4, 5], "both load twice columns speed points"),
  )
  after = List.filled_by(8, at => u8(if addresses.has(at) { 1 } else { 0 }))
  comparison = compare(symbol_table, Images { base: 0, before: List.filled(8, 0), after })
  expect comparison.names().join(" ") == expected and comparison.unmapped.is_empty()
}
