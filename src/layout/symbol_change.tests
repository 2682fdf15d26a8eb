import comparing/comparison { compare }
import decoding/images { Images }
import symbols/table_file

fn explained(row: Str, before: [u8], after: [u8]) -> Text {
  symbol_table =
    table_file.parse("name,address,type,order,factor,offset,units,axes,owner\n{row},a@b.c")
  compared = compare(symbol_table, Images { base: 0, before, after })
  explain(compared, compared.changed[0])
}

test "a scalar moves from one physical value to another" {
  expect explained("idle,0,u16,little,0.25,0,rpm,", [0x80, 0x0c], [0x49, 0x0d])
    == "idle: scalar, u16 little-endian, at 0x00000000-0x00000001\n  800 -> 850.25 rpm\n"
  expect explained("trim,0,i8,,,,,", [1], [0xff]) == "trim: scalar, i8, at 0x00000000\n  1 -> -1\n"
}

test "a curve lists its changed points" {
  before: [u8] = [0x3c, 0, 0x3e, 0, 0x40, 0]
  after: [u8] = [0x3a, 0, 0x3e, 0, 0x41, 0x40]
  expect explained("warmup,0,f16,big,100,0,%,3", before, after) == """
    warmup: curve, f16 big-endian, at 0x00000000-0x00000005
      2 of 3 points changed, in %
      point  before  after
        [0]     100     75
        [2]     200  262.5

    """
}

test "a map is stored a row at a time" {
  expect explained("spark,0,u8,,0.5,-1,deg,2x3", [0, 1, 2, 3, 4, 5], [0, 1, 2, 9, 4, 5]) == """
    spark: 2x3 map, u8, at 0x00000000-0x00000005
      1 of 6 cells changed (marked *), in deg
      before   [0]   [1]
         [0]    -1  -0.5
         [1]  *0.5     1
       after   [0]   [1]
         [0]    -1  -0.5
         [1]  *3.5     1

    """
}

type SmallAxis = Int where 1 <= it <= 12

// The value at each index is that index, and a changed one has 100 added.
fn explained_changes(axes: Str, size: Int, changed: [Int]) -> Text {
  before = List.filled_by(size, at => u8(at))
  after = List.filled_by(size, at => u8(if changed.has(at) { at + 100 } else { at }))
  explained("s,0,u8,,,,,{axes}", before, after)
}

fn picked(size: Int, first: u8, others: [u8]) -> List<Int> {
  Set.of(([first] + others).map(pick => Int(pick) % size)).keys().sorted()
}

test "a curve lists each changed point, and no other" (points: SmallAxis, pick: u8, picks: [u8]) {
  changed = picked(points, pick, picks)
  rows = explained_changes("{points}", points, changed)
    .lines()[3..]
    .map(line => line.words().list().join(" "))
  expect rows == changed.map(at => "[{at}] {at} {at + 100}")
}

test "each cell of a grid has the value for its side, row and column" (
  rows: SmallAxis,
  columns: SmallAxis,
  pick: u8,
  picks: [u8],
) {
  changed = picked(rows * columns, pick, picks)
  var headings = List<Text>(), marked = List<(Text, Int)>()
  for line in explained_changes("{rows}x{columns}", rows * columns, changed).lines()[2..] {
    words = line.words().map(word => copy word.trim_chars(ascii_set("[]")))
    if words.size < 2 { continue }
    if words[0] is "before" | "after" {
      headings = words
      continue
    }

    for at in 1..words.size {
      if headings[at] == ".." { continue }
      (some(row), some(column)) =
        (words[0].to_int(), headings[at].to_int()) else panic("they're numbered")
      index = row * columns + column
      if changed.has(index) {
        expect words[at] == "*{if headings[0] == "after" { index + 100 } else { index }}"
        marked.push((headings[0], index))
      } else {
        expect words[at] == "{index}"
      }
    }
  }

  for side in ["before", "after"] {
    expect marked.filter(mark => mark.0 == side).map(mark => mark.1).sorted() == changed
  }
}
