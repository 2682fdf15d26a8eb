import comparing/comparison { compare }
import decoding/images { Images }
import symbols/table_file

fn explained(row: Str, before: [u8], after: [u8]) -> Text {
  symbol_table =
    table_file.parse("name,address,type,order,factor,offset,units,axes,owner\n{row},a@b.c")
  compared = compare(symbol_table, Images { base: 0, before, after })
  explain(compared, compared.changed[0])
}

test "a scalar moves from one physical value to another" {
  expect explained("idle,0,u16,little,0.25,0,rpm,", [0x80, 0x0c], [0x49, 0x0d])
    == "idle: scalar, u16 little-endian, at 0x00000000-0x00000001\n  800 -> 850.25 rpm\n"
  expect explained("trim,0,i8,,,,,", [1], [0xff]) == "trim: scalar, i8, at 0x00000000\n  1 -> -1\n"
}

test "a curve lists its changed points" {
  before: [u8] = [0x3c, 0, 0x3e, 0, 0x40, 0]
  after: [u8] = [0x3a, 0, 0x3e, 0, 0x41, 0x40]
  expect explained("warmup,0,f16,big,100,0,%,3", before, after) == """
    warmup: curve, f16 big-endian, at 0x00000000-0x00000005
      2 of 3 points changed, in %
      point  before  after
        [0]     100     75
        [2]     200  262.5

    """
}

test "a map is stored a row at a time" {
  expect explained("spark,0,u8,,0.5,-1,deg,2x3", [0, 1, 2, 3, 4, 5], [0, 1, 2, 9, 4, 5]) == """
    spark: 2x3 map, u8, at 0x00000000-0x00000005
      1 of 6 cells changed (marked *), in deg
      before   [0]   [1]
         [0]    -1  -0.5
         [1]  *0.5     1
       after   [0]   [1]
         [0]    -1  -0.5
         [1]  *3.5     1

    """
}

fn scalar_line(row: Str, before: [u8], after: [u8]) -> Text {
  explained(row, before, after).lines()[1].trim()
}

test scalar_line {
  "rail_gain,0,f16,big,1024,,counts,", "< ", "<!"           => "1056 -> 1057 counts"
  "odometer_trim,0,f32,big,,-2686459904,m,", "O   ", "O  !" => "0 -> 256 m"
  "tripled,0,f32,big,3,,V,", "AK33", "AK34"                 => "38.1 -> 38.100002 V"
  "zeroed,0,f32,little,,-12.7,V,", "33KA", "43KA"           => "0 -> 0.000001 V"
  "tie,0,f16,big,-1,,,", "\\!", "\\#"                       => "-264.3 -> -264.8"
  "halfway,0,f16,big,,0.5,,", "d ", "d!"                    => "1056.5 -> 1057.5"
  "count,0,u16,big,0.00152587890625,,%,", "gz", "g\{"       => "40.4205322265625 -> 40.42205810546875 %"
}

test "points and cells that are floats are rounded as scalars are" {
  expect explained("afr_target,0,f16,little,,,,3", "f.ZK\{\{", "ZKf.z\{") == """
    afr_target: curve, f16 little-endian, at 0x00000000-0x00000005
      3 of 3 points changed
      point  before  after
        [0]     0.1   14.7
        [1]    14.7    0.1
        [2]   61280  61248

    """
  expect explained("duty,0,f16,big,100,,%,2x2", "8R9R:R;R", "8R9S:R;R") == """
    duty: 2x2 map, f16 big-endian, at 0x00000000-0x00000007
      1 of 4 cells changed (marked *), in %
      before  [0]     [1]
         [0]   54   *66.5
         [1]   79    91.5
       after  [0]     [1]
         [0]   54  *66.55
         [1]   79    91.5

    """
}

type SmallAxis = Int where 1 <= it <= 12

// The value at each index is that index, and a changed one has 100 added.
fn explained_changes(axes: Str, size: Int, changed: [Int]) -> Text {
  before = List.filled_by(size, at => u8(at))
  after = List.filled_by(size, at => u8(if changed.has(at) { at + 100 } else { at }))
  explained("s,0,u8,,,,,{axes}", before, after)
}

fn picked(size: Int, first: u8, others: [u8]) -> List<Int> {
  Set.of(([first] + others).map(pick => Int(pick) % size)).keys().sorted()
}

test "a curve lists each changed point, and no other" (points: SmallAxis, pick: u8, picks: [u8]) {
  changed = picked(points, pick, picks)
  rows = explained_changes("{points}", points, changed)
    .lines()[3..]
    .map(line => line.words().list().join(" "))
  expect rows == changed.map(at => "[{at}] {at} {at + 100}")
}

test "each cell of a grid has the value for its side, row and column" (
  rows: SmallAxis,
  columns: SmallAxis,
  pick: u8,
  picks: [u8],
) {
  changed = picked(rows * columns, pick, picks)
  var headings = List<Text>(), marked = List<(Text, Int)>()
  for line in explained_changes("{rows}x{columns}", rows * columns, changed).lines()[2..] {
    words = line.words().map(word => copy word.trim_chars(ascii_set("[]")))
    if words.size < 2 { continue }
    if words[0] is "before" | "after" {
      headings = words
      continue
    }

    for at in 1..words.size {
      if headings[at] == ".." { continue }
      (some(row), some(column)) =
        (words[0].to_int(), headings[at].to_int()) else panic("they're numbered")
      index = row * columns + column
      if changed.has(index) {
        expect words[at] == "*{if headings[0] == "after" { index + 100 } else { index }}"
        marked.push((headings[0], index))
      } else {
        expect words[at] == "{index}"
      }
    }
  }

  for side in ["before", "after"] {
    expect marked.filter(mark => mark.0 == side).map(mark => mark.1).sorted() == changed
  }
}

// Returns the entry of each changed symbol, in order of address.
fn entries(rows: Str, before: [u8], after: [u8]) -> List<Text> {
  header = "name,address,type,order,factor,offset,units,axes,owner,row_axis,column_axis"
  compared = compare(table_file.parse("{header}\n{rows}"), Images { base: 0, before, after })
  compared.changed.map(symbol => explain(compared, symbol))
}

test "if only an axis moved, an entry lists the breakpoints and has no table" {
  rows = """
    speed,0,u8,,100,-3200,rpm,4,a@b.c,,
    gear,4,i16,big,-0.5,,,1,a@b.c,,
    fuel,6,u8,,,,mg,1x4,a@b.c,gear,speed
    limit,10,u8,,2,,kPa,1,a@b.c,gear,
    """
  expect entries(rows, "*4>H\u{0}\u{2}abcde", "+4@H\u{0}\u{2}abcde")[1..] == [
    """
      fuel: 1x4 map, u8, at 0x00000006-0x00000009
        rows by gear
        columns by speed, in rpm: 2 of 4 breakpoints moved
          [0] 1000 -> 1100
          [2] 3000 -> 3200
        0 of 4 cells changed

      """,
  ]
  expect entries(rows, "*4>H\u{0}\u{2}abcde", "*4>H\u{1}\u{2}abcde").last() == """
    limit: curve, u8, at 0x0000000a
      points by gear: 1 of 1 breakpoint moved
        [0] -1 -> -129
      0 of 1 point changed

    """
}

test "breakpoints are counted with commas, and numbered without" {
  rows = "time,0,u8,,,,,1200,a@b.c,,\nramp,1200,u8,,,,,1200,a@b.c,time,"
  after = "a".repeat(100) + "b".repeat(1100) + "a".repeat(1200)
  ramp = entries(rows, "a".repeat(2400), after)[1]
  expect ramp.lines()[1] == "  points by time: 1,100 of 1,200 breakpoints moved"
  expect ramp.ends_with("\n    [1199] 97 -> 98\n  0 of 1,200 points changed\n")
}

test "a curve's changed points are shown at each image's breakpoints" {
  rows = "warmup,0x0,u8,,,,%,5,a@b.c,coolant,\ncoolant,0x5,i16,big,0.25,-4196,°C,5,a@b.c,,"
  expect entries(rows, "xniddA@A|B0BlBl", "}npdeA@A|BDBlBl")[0] == """
    warmup: curve, u8, at 0x00000000-0x00000004
      points by coolant, in °C: 1 of 5 breakpoints moved
        [2] 40 -> 45
      3 of 5 points changed, in %
      point   at  before   at  after
        [0]  -20     120  -20    125
        [2]  *40     105  *45    112
        [4]   55     100   55    101

    """
}

// A symbol's elements. As above, each is its own index, and a changed one has 100 added.
data Run { size: Int, changed: List<Int> }

fn Run.of(size: Int, picks: [u8]) -> Run {
  Run { size, changed: Set.of(picks.map(pick => Int(pick) % size)).keys().sorted() }
}

fn Run.value(self, side: Side, at: Int) -> Int {
  if side is :after and @changed.has(at) { at + 100 } else { at }
}

fn Run.marked(self, side: Side, at: Int, offset: Int) -> Text {
  "{if @changed.has(at) { "*" } else { "" }}{@value(side, at) + offset}"
}

// The symbol comes first, and then the axes `down` and `across`, with offsets of 1000 and 2000.
fn explained_with_axes(shape: Str, axes: Str, cells: Run, down: Run, across: Run) -> Text {
  rows = """
    s,0,u8,,,,,{shape},a@b.c,{axes}
    down,{cells.size},u8,,,1000,,{down.size},a@b.c,,
    across,{cells.size + down.size},u8,,,2000,,{across.size},a@b.c,,
    """
  [before, after] = Side.all.map(
    side => [cells, down, across].flat_map(
      run => List.filled_by(run.size, at => u8(run.value(side, at)))
    )
  ) else panic("there are two sides")
  entries(rows, before, after)[0]
}

test "each changed point has its own breakpoint from each image" (
  points: SmallAxis,
  pick: u8,
  picks: [u8],
  moves: [u8],
) {
  (curve, down) = (Run.of(points, [pick] + picks), Run.of(points, moves))
  rows = explained_with_axes("{points}", "down,", curve, down, Run.of(1, []))
    .lines()[4 + down.changed.size..]
    .map(line => line.words().list().join(" "))
  expect rows == curve.changed.map(
    at => "[{at}] {down.marked(:before, at, 1000)} {at} {down.marked(:after, at, 1000)} {at + 100}"
  )
}

test "a grid is as it is without axes, but each label has its own breakpoint from that image" (
  rows: SmallAxis,
  columns: SmallAxis,
  pick: u8,
  picks: [u8],
  row_moves: [u8],
  column_moves: [u8],
) {
  cells = Run.of(rows * columns, [pick] + picks)
  (down, across) = (Run.of(rows, row_moves), Run.of(columns, column_moves))
  plain = grid_words(explained_changes("{rows}x{columns}", cells.size, cells.changed))
  for axes in ["down,across", "down,", ",across"] {
    var expected = copy plain, side = Side.before
    for edit words in expected {
      if words.is_empty() { continue }
      side = Side.from_name(words[0]) else side
      for position in 0..words.size {
        at = words[position].trim_chars(ascii_set("[]")).to_int() else continue
        if not words[position].starts_with("[") { continue }
        if position == 0 and axes.contains("down") {
          words[0].add("={down.marked(side, at, 1000)}")
        }

        if position > 0 and axes.contains("across") {
          words[position].add("={across.marked(side, at, 2000)}")
        }
      }
    }

    expect grid_words(explained_with_axes("{rows}x{columns}", axes, cells, down, across))
      == expected
  }
}

fn grid_words(entry: Str) -> List<List<Text>> {
  (_, some(cells)) = entry.cut_text("(marked *)\n") else panic("a cell changed")
  cells.lines().map(line => line.words().map(word => copy word))
}

test "an axis counts each symbol that names it once, and only the after image's order" {
  rows = """
    speed,0,u8,,-1,,,3,a@b.c,,
    twice,3,u8,,,,,3x3,a@b.c,speed,speed
    columns,12,u8,,,,,1x3,a@b.c,,speed
    points,15,u8,,,,,3,a@b.c,speed,
    plain,18,u8,,,,,3,a@b.c,,
    """
  (sorted, mistyped) = ("abc{"x".repeat(15)}abc", "azc{"x".repeat(15)}azc")
  expect entries(rows, mistyped, sorted)[0].lines()[1] == "  axis of 3 symbols"
  shown = entries(rows, sorted, mistyped)
  expect shown[0].lines()[1] == "  axis of 3 symbols, out of order in the after image"
  expect not shown[1..].any(entry => entry.contains("axis of") or entry.contains("out of order"))
}

// The same, for rows that end with their decimals.
fn rounded_entries(rows: Str, before: [u8], after: [u8]) -> List<Text> {
  header = "name,address,type,order,factor,offset,units,axes,owner,row_axis,column_axis,decimals"
  compared = compare(table_file.parse("{header}\n{rows}"), Images { base: 0, before, after })
  compared.changed.map(symbol => explain(compared, symbol))
}

fn rounded_change(scaling: Str, decimals: Int, before: u8, after: u8) -> Text {
  rounded_entries("s,0,u8,,{scaling},,,a@b.c,,,{decimals}", [before], [after])[0].lines()[1].trim()
}

test rounded_change {
  "0.001,1", 2, 1, 5            => "1.00 -> 1.01"
  "0.001,1", 2, 1, 4            => "1.001 -> 1.004"
  "0.001,-0.004", 2, 0, 8       => "-0.004 -> 0.004"
  "0.00152587890625,", 1, 1, 80 => "0.0 -> 0.1"
  "0.00152587890625,", 1, 1, 2  => "0.002 -> 0.003"
  "-0.5,", 0, 1, 2              => "-0.5 -> -1.0"
  "1e-16,", 15, 1, 2            => "0.0000000000000001 -> 0.0000000000000002"
}

test "only the points that would look alike get more places" {
  // The first point would round like the last, but it isn't shown.
  row = "trim,0,u8,,0.01,,,4,a@b.c,,,1"
  expect rounded_entries(row, [201, 11, 52, 200], [201, 12, 77, 99])[0] == """
    trim: curve, u8, at 0x00000000-0x00000003
      3 of 4 points changed
      point  before  after
        [1]    0.11   0.12
        [2]     0.5    0.8
        [3]     2.0    1.0

    """
}

test "a grid's cells get more places if they'd look like another that it shows" {
  row = "fuel,0,u8,,0.01,,,2x3,a@b.c,,,1"
  expect rounded_entries(row, [11, 52, 12, 53, 70, 71], [33, 52, 12, 53, 70, 71])[0] == """
    fuel: 2x3 map, u8, at 0x00000000-0x00000005
      1 of 6 cells changed (marked *)
      before   [0]   [1]
         [0]  *0.1  0.52
         [1]  0.53   0.7
       after   [0]   [1]
         [0]  *0.3  0.52
         [1]  0.53   0.7

    """
}

test "a breakpoint that would look like another has more places in every entry" {
  rows = """
    load,0,u8,,0.01,,,4,a@b.c,,,1
    limit,4,u8,,,,,4,a@b.c,load,,3
    fuel,8,u8,,,,,1x4,a@b.c,,load,
    """
  before: [u8] = [11, 31, 52, 53, 1, 2, 3, 4, 1, 2, 3, 4]
  after: [u8] = [12, 31, 52, 53, 1, 2, 9, 4, 1, 9, 3, 4]
  expect rounded_entries(rows, before, after).join("") == """
    load: curve, u8, at 0x00000000-0x00000003
      axis of 2 symbols
      1 of 4 points changed
      point  before  after
        [0]    0.11   0.12
    limit: curve, u8, at 0x00000004-0x00000007
      points by load: 1 of 4 breakpoints moved
        [0] 0.11 -> 0.12
      1 of 4 points changed
      point    at  before    at  after
        [2]  0.52   3.000  0.52  9.000
    fuel: 1x4 map, u8, at 0x00000008-0x0000000b
      columns by load: 1 of 4 breakpoints moved
        [0] 0.11 -> 0.12
      1 of 4 cells changed (marked *)
      before  [0]=*0.11  [1]=0.3  [2]=0.52
         [0]          1       *2         3
       after  [0]=*0.12  [1]=0.3  [2]=0.52
         [0]          1       *9         3

    """
}

type Tiny = Int where 0 <= it <= 3

test "whatever the decimals, a grid's numbers are equal just if their stored values are" (
  before: [u8; 9],
  after: [u8; 9],
  factor: i8,
  factor_places: Tiny,
  offset: i16,
  decimals: Tiny,
) {
  // When the middle cell changes, all nine are shown.
  if factor == 0 or before[4] == after[4] { return }
  row = "s,0,i8,,{factor}e-{factor_places},{offset}e-3,,3x3,a@b.c,,,{decimals}"
  shown = grid_words(rounded_entries(row, before, after)[0])
    .filter(words => words[0].starts_with("["))
    .flat_map(words => words[1..].map(word => word.trim_prefix("*").to_float()))
  stored = concat([before, after])
  expect shown.size == 18 and shown.all(number => number is not none)
  for i in 0..18 {
    for j in 0..18 { expect (shown[i] == shown[j]) == (stored[i] == stored[j]) }
  }
}
