import comparing/sample_comparison { compared }
import decoding/images { Images }
import decoding/sample_images { images_of }
import symbols/sample_table { header }

// Returns the entry of each changed symbol, in order of address.
fn entries(symbols: Str, images: Images) -> List<Text> {
  comparison = compared(symbols, images)
  comparison.changed.map(symbol => explain(comparison, symbol))
}

// Returns the entry of a table's only symbol, whose row is given without its owner.
fn entry(row: Str, images: Images) -> Text { entries("{header}\n{row},a@b.c", images)[0] }

test "a scalar moves from one physical value to another" {
  expect entry("idle,0,u16,little,0.25,0,rpm,", images_of("0x800c->0x490d"))
    == "idle: scalar, u16 little-endian, at 0x00000000-0x00000001\n  800 -> 850.25 rpm\n"
  expect entry("trim,0,i8,,,,,", images_of("0x01->0xff"))
    == "trim: scalar, i8, at 0x00000000\n  1 -> -1\n"
}

test "a curve lists its changed points" {
  images = images_of("0x3c00->0x3a00 0x3e00 0x4000->0x4140")
  expect entry("warmup,0,f16,big,100,0,%,3", images) == """
    warmup: curve, f16 big-endian, at 0x00000000-0x00000005
      2 of 3 points changed, in %
      point  before  after
        [0]     100     75
        [2]     200  262.5

    """
}

test "a map is stored a row at a time" {
  expect entry("spark,0,u8,,0.5,-1,deg,2x3", images_of("0 1 2  3->9 4 5")) == """
    spark: 2x3 map, u8, at 0x00000000-0x00000005
      1 of 6 cells changed (marked *), in deg
      before   [0]   [1]
         [0]    -1  -0.5
         [1]  *0.5     1
       after   [0]   [1]
         [0]    -1  -0.5
         [1]  *3.5     1

    """
}

fn scalar_line(row: Str, change: Str) -> Text { entry(row, images_of(change)).lines()[1].trim() }

test scalar_line {
  "rail_gain,0,f16,big,1024,,counts,", "0x3c20->0x3c21"               => "1056 -> 1057 counts"
  "odometer_trim,0,f32,big,,-2686459904,m,", "0x4f202020->0x4f202021" => "0 -> 256 m"
  "tripled,0,f32,big,3,,V,", "0x414b3333->0x414b3334"                 => "38.1 -> 38.100002 V"
  "zeroed,0,f32,little,,-12.7,V,", "0x33334b41->0x34334b41"           => "0 -> 0.000001 V"
  "tie,0,f16,big,-1,,,", "0x5c21->0x5c23"                             => "-264.3 -> -264.8"
  "halfway,0,f16,big,,0.5,,", "0x6420->0x6421"                        => "1056.5 -> 1057.5"
  "count,0,u16,big,0.00152587890625,,%,", "0x677a->0x677b"            => "40.4205322265625 -> 40.42205810546875 %"
}

test "points and cells that are floats are rounded as scalars are" {
  points = images_of("0x662e->0x5a4b 0x5a4b->0x662e 0x7b7b->0x7a7b")
  expect entry("afr_target,0,f16,little,,,,3", points) == """
    afr_target: curve, f16 little-endian, at 0x00000000-0x00000005
      3 of 3 points changed
      point  before  after
        [0]     0.1   14.7
        [1]    14.7    0.1
        [2]   61280  61248

    """
  cells = images_of("0x3852 0x3952->0x3953 0x3a52 0x3b52")
  expect entry("duty,0,f16,big,100,,%,2x2", cells) == """
    duty: 2x2 map, f16 big-endian, at 0x00000000-0x00000007
      1 of 4 cells changed (marked *), in %
      before  [0]     [1]
         [0]   54   *66.5
         [1]   79    91.5
       after  [0]     [1]
         [0]   54  *66.55
         [1]   79    91.5

    """
}

type SmallAxis = Int where 1 <= it <= 12

// A symbol's elements. Each holds its own index, and a changed one has 100 added.
data Elements { size: Int, changed: List<Int> }

// Any drawn bytes will do as `picks`, which choose the elements that change.
fn Elements.of(size: Int, picks: [u8]) -> Elements {
  Elements { size, changed: Set.of(picks.map(pick => Int(pick) % size)).keys().sorted() }
}

fn Elements.value(self, side: Side, at: Int) -> Int {
  if side is :after and @changed.has(at) { at + 100 } else { at }
}

fn Elements.marked(self, side: Side, at: Int, offset: Int) -> Text {
  "{if @changed.has(at) { "*" } else { "" }}{@value(side, at) + offset}"
}

fn Elements.bytes(self, side: Side) -> List<u8> {
  List.filled_by(@size, at => u8(@value(side, at)))
}

// The images hold these symbols one after another.
fn images_with(symbols: [Elements]) -> Images {
  Images {
    base: 0,
    before: symbols.flat_map(elements => elements.bytes(:before)),
    after: symbols.flat_map(elements => elements.bytes(:after)),
  }
}

fn entry_without_axes(shape: Str, elements: Elements) -> Text {
  entry("s,0,u8,,,,,{shape}", images_with([elements]))
}

test "a curve lists each changed point, and no other" (points: SmallAxis, pick: u8, picks: [u8]) {
  curve = Elements.of(points, [pick] + picks)
  rows =
    entry_without_axes("{points}", curve).lines()[3..].map(line => line.words().list().join(" "))
  expect rows == curve.changed.map(at => "[{at}] {at} {at + 100}")
}

test "each cell of a grid has the value for its side, row and column" (
  rows: SmallAxis,
  columns: SmallAxis,
  pick: u8,
  picks: [u8],
) {
  cells = Elements.of(rows * columns, [pick] + picks)
  var headings = List<Text>(), marked = List<(Text, Int)>()
  for line in entry_without_axes("{rows}x{columns}", cells).lines()[2..] {
    words = line.words().map(word => copy word.trim_chars(ascii_set("[]")))
    if words.size < 2 { continue }
    if words[0] is "before" | "after" {
      headings = words
      continue
    }

    for at in 1..words.size {
      if headings[at] == ".." { continue }
      (some(row), some(column)) =
        (words[0].to_int(), headings[at].to_int()) else panic("they're numbered")
      index = row * columns + column
      if cells.changed.has(index) {
        expect words[at] == "*{if headings[0] == "after" { index + 100 } else { index }}"
        marked.push((headings[0], index))
      } else {
        expect words[at] == "{index}"
      }
    }
  }

  for side in ["before", "after"] {
    expect marked.filter(mark => mark.0 == side).map(mark => mark.1).sorted() == cells.changed
  }
}

test "if only an axis moved, an entry lists the breakpoints and has no table" {
  symbols = """
    {header},row_axis,column_axis
    speed,0,u8,,100,-3200,rpm,4,a@b.c,,
    gear,4,i16,big,-0.5,,,1,a@b.c,,
    fuel,6,u8,,,,mg,1x4,a@b.c,gear,speed
    limit,10,u8,,2,,kPa,1,a@b.c,gear,
    """
  speed_moved =
    images_of("speed: 42->43 52 62->64 72  gear: 0x0002  fuel: 97 98 99 100  limit: 101")
  expect entries(symbols, speed_moved)[1..] == [
    """
      fuel: 1x4 map, u8, at 0x00000006-0x00000009
        rows by gear
        columns by speed, in rpm: 2 of 4 breakpoints moved
          [0] 1000 -> 1100
          [2] 3000 -> 3200
        0 of 4 cells changed

      """,
  ]
  gear_moved = images_of("speed: 42 52 62 72  gear: 0x0002->0x0102  fuel: 97 98 99 100  limit: 101")
  expect entries(symbols, gear_moved).last() == """
    limit: curve, u8, at 0x0000000a
      points by gear: 1 of 1 breakpoint moved
        [0] -1 -> -129
      0 of 1 point changed

    """
}

test "breakpoints are counted with commas, and numbered without" {
  symbols = "{header},row_axis\ntime,0,u8,,,,,1200,a@b.c,\nramp,1200,u8,,,,,1200,a@b.c,time"
  images = images_of("time: {"97 ".repeat(100)}{"97->98 ".repeat(1100)} ramp: {"97 ".repeat(1200)}")
  ramp = entries(symbols, images)[1]
  expect ramp.lines()[1] == "  points by time: 1,100 of 1,200 breakpoints moved"
  expect ramp.ends_with("\n    [1199] 97 -> 98\n  0 of 1,200 points changed\n")
}

test "a curve's changed points are shown at each image's breakpoints" {
  symbols = """
    {header},row_axis
    warmup,0x0,u8,,,,%,5,a@b.c,coolant
    coolant,0x5,i16,big,0.25,-4196,°C,5,a@b.c,
    """
  images = images_of("""
    warmup:  120->125 110 105->112 100 100->101
    coolant: 0x4140 0x417c 0x4230->0x4244 0x426c 0x426c
    """)
  expect entries(symbols, images)[0] == """
    warmup: curve, u8, at 0x00000000-0x00000004
      points by coolant, in °C: 1 of 5 breakpoints moved
        [2] 40 -> 45
      3 of 5 points changed, in %
      point   at  before   at  after
        [0]  -20     120  -20    125
        [2]  *40     105  *45    112
        [4]   55     100   55    101

    """
}

// The symbol comes first, and then the axes `down` and `across`, with offsets of 1000 and 2000.
fn entry_with_axes(
  shape: Str,
  axes: Str,
  cells: Elements,
  down: Elements,
  across: Elements,
) -> Text {
  symbols = """
    {header},row_axis,column_axis
    s,0,u8,,,,,{shape},a@b.c,{axes}
    down,{cells.size},u8,,,1000,,{down.size},a@b.c,,
    across,{cells.size + down.size},u8,,,2000,,{across.size},a@b.c,,
    """
  entries(symbols, images_with([cells, down, across]))[0]
}

test "each changed point has its own breakpoint from each image" (
  points: SmallAxis,
  pick: u8,
  picks: [u8],
  moves: [u8],
) {
  (curve, down) = (Elements.of(points, [pick] + picks), Elements.of(points, moves))
  rows = entry_with_axes("{points}", "down,", curve, down, Elements.of(1, []))
    .lines()[4 + down.changed.size..]
    .map(line => line.words().list().join(" "))
  expect rows == curve.changed.map(
    at => "[{at}] {down.marked(:before, at, 1000)} {at} {down.marked(:after, at, 1000)} {at + 100}"
  )
}

test "a grid is as it is without axes, but each label has its own breakpoint from that image" (
  rows: SmallAxis,
  columns: SmallAxis,
  pick: u8,
  picks: [u8],
  row_moves: [u8],
  column_moves: [u8],
) {
  cells = Elements.of(rows * columns, [pick] + picks)
  (down, across) = (Elements.of(rows, row_moves), Elements.of(columns, column_moves))
  plain = grid_words(entry_without_axes("{rows}x{columns}", cells))
  for axes in ["down,across", "down,", ",across"] {
    var expected = copy plain, side = Side.before
    for edit words in expected {
      if words.is_empty() { continue }
      side = Side.from_name(words[0]) else side
      for position in 0..words.size {
        at = words[position].trim_chars(ascii_set("[]")).to_int() else continue
        if not words[position].starts_with("[") { continue }
        if position == 0 and axes.contains("down") {
          words[0].add("={down.marked(side, at, 1000)}")
        }

        if position > 0 and axes.contains("across") {
          words[position].add("={across.marked(side, at, 2000)}")
        }
      }
    }

    expect grid_words(entry_with_axes("{rows}x{columns}", axes, cells, down, across)) == expected
  }
}

fn grid_words(text: Str) -> List<List<Text>> {
  (_, some(cells)) = text.cut_text("(marked *)\n") else panic("a cell changed")
  cells.lines().map(line => line.words().map(word => copy word))
}

test "an axis counts each symbol that names it once, and only the after image's order" {
  symbols = """
    {header},row_axis,column_axis
    speed,0,u8,,-1,,,3,a@b.c,,
    twice,3,u8,,,,,3x3,a@b.c,speed,speed
    columns,12,u8,,,,,1x3,a@b.c,,speed
    points,15,u8,,,,,3,a@b.c,speed,
    plain,18,u8,,,,,3,a@b.c,,
    """
  users = "120 ".repeat(15)
  mended = images_of("speed: 97 122->98 99  users: {users} plain: 97 122->98 99")
  expect entries(symbols, mended)[0].lines()[1] == "  axis of 3 symbols"
  shown = entries(symbols, images_of("speed: 97 98->122 99  users: {users} plain: 97 98->122 99"))
  expect shown[0].lines()[1] == "  axis of 3 symbols, out of order in the after image"
  expect not shown[1..].any(text => text.contains("axis of") or text.contains("out of order"))
}

fn rounded_change(scaling: Str, decimals: Int, before: u8, after: u8) -> Text {
  symbols = "{header},decimals\ns,0,u8,,{scaling},,,a@b.c,{decimals}"
  entries(symbols, images_of("{before}->{after}"))[0].lines()[1].trim()
}

test rounded_change {
  "0.001,1", 2, 1, 5            => "1.00 -> 1.01"
  "0.001,1", 2, 1, 4            => "1.001 -> 1.004"
  "0.001,-0.004", 2, 0, 8       => "-0.004 -> 0.004"
  "0.00152587890625,", 1, 1, 80 => "0.0 -> 0.1"
  "0.00152587890625,", 1, 1, 2  => "0.002 -> 0.003"
  "-0.5,", 0, 1, 2              => "-0.5 -> -1.0"
  "1e-16,", 15, 1, 2            => "0.0000000000000001 -> 0.0000000000000002"
}

test "a float isn't rounded to its decimals" {
  symbols = """
    {header},decimals
    gain,0,f32,big,,,,,a@b.c,2
    limit,4,f16,big,2,1,,,a@b.c,2
    fine,6,f16,big,0.001,,,,a@b.c,0
    """
  images = images_of("gain: 0x3e000000->0xffffffff  limit: 0x3e00->0x3c00  fine: 0x3c00->0x4000")
  expect entries(symbols, images).map(text => copy text.lines()[1].trim())
    == ["0.125 -> NaN(0xffffffff)", "4 -> 3", "0.001 -> 0.002"]
}

test "only the points that would look alike get more places" {
  // The first point would round like the last, but it isn't shown.
  symbols = "{header},decimals\ntrim,0,u8,,0.01,,,4,a@b.c,1"
  expect entries(symbols, images_of("201 11->12 52->77 200->99"))[0] == """
    trim: curve, u8, at 0x00000000-0x00000003
      3 of 4 points changed
      point  before  after
        [1]    0.11   0.12
        [2]     0.5    0.8
        [3]     2.0    1.0

    """
}

test "a grid's cells get more places if they'd look like another that it shows" {
  symbols = "{header},decimals\nfuel,0,u8,,0.01,,,2x3,a@b.c,1"
  expect entries(symbols, images_of("11->33 52 12  53 70 71"))[0] == """
    fuel: 2x3 map, u8, at 0x00000000-0x00000005
      1 of 6 cells changed (marked *)
      before   [0]   [1]
         [0]  *0.1  0.52
         [1]  0.53   0.7
       after   [0]   [1]
         [0]  *0.3  0.52
         [1]  0.53   0.7

    """
}

test "a breakpoint that would look like another has more places in every entry" {
  symbols = """
    {header},row_axis,column_axis,decimals
    load,0,u8,,0.01,,,4,a@b.c,,,1
    limit,4,u8,,,,,4,a@b.c,load,,3
    fuel,8,u8,,,,,1x4,a@b.c,,load,
    """
  images = images_of("load: 11->12 31 52 53  limit: 1 2 3->9 4  fuel: 1 2->9 3 4")
  expect entries(symbols, images).join("") == """
    load: curve, u8, at 0x00000000-0x00000003
      axis of 2 symbols
      1 of 4 points changed
      point  before  after
        [0]    0.11   0.12
    limit: curve, u8, at 0x00000004-0x00000007
      points by load: 1 of 4 breakpoints moved
        [0] 0.11 -> 0.12
      1 of 4 points changed
      point    at  before    at  after
        [2]  0.52   3.000  0.52  9.000
    fuel: 1x4 map, u8, at 0x00000008-0x0000000b
      columns by load: 1 of 4 breakpoints moved
        [0] 0.11 -> 0.12
      1 of 4 cells changed (marked *)
      before  [0]=*0.11  [1]=0.3  [2]=0.52
         [0]          1       *2         3
       after  [0]=*0.12  [1]=0.3  [2]=0.52
         [0]          1       *9         3

    """
}

type Tiny = Int where 0 <= it <= 3

test "whatever the decimals, a grid's numbers are equal just if their stored values are" (
  before: [u8; 9],
  after: [u8; 9],
  factor: i8,
  factor_places: Tiny,
  offset: i16,
  decimals: Tiny,
) {
  // When the middle cell changes, all nine are shown.
  if factor == 0 or before[4] == after[4] { return }
  row = "s,0,i8,,{factor}e-{factor_places},{offset}e-3,,3x3,a@b.c,{decimals}"
  shown = grid_words(entries("{header},decimals\n{row}", Images { base: 0, before, after })[0])
    .filter(words => words[0].starts_with("["))
    .flat_map(words => words[1..].map(word => word.trim_prefix("*").to_float()))
  stored = concat([before, after])
  expect shown.size == 18 and shown.all(number => number is not none)
  for i in 0..18 {
    for j in 0..18 { expect (shown[i] == shown[j]) == (stored[i] == stored[j]) }
  }
}
