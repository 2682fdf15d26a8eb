// Each cell says which one it is.
fn labeled_grid(rows: Int, columns: Int, changed: [Int]) -> Text {
  grid(rows, columns, changed, (_, _, at) => "[{at}]", (side, index) => "{side.name[..1]}{index}")
}

test "only the cells around a change are shown" {
  expect labeled_grid(10, 10, [45]) == """
      before  [4]   [5]  [6]
         [3]  b34   b35  b36
         [4]  b44  *b45  b46
         [5]  b54   b55  b56
       after  [4]   [5]  [6]
         [3]  a34   a35  a36
         [4]  a44  *a45  a46
         [5]  a54   a55  a56

    """
}

test "what lies between distant changes is left out" {
  expect labeled_grid(6, 10, [0, 59]).starts_with("""
      before  [0]  [1]  ..  [8]   [9]
         [0]  *b0   b1  ..   b8    b9
         [1]  b10  b11  ..  b18   b19
          ..
         [4]  b40  b41  ..  b48   b49
         [5]  b50  b51  ..  b58  *b59
       after
    """)
}

test "a wide grid goes on below" {
  expect labeled_grid(1, 9, [1, 4, 7]) == """
      before  [0]  [1]  [2]  [3]  [4]  [5]  [6]  [7]
         [0]   b0  *b1   b2   b3  *b4   b5   b6  *b7
       after  [0]  [1]  [2]  [3]  [4]  [5]  [6]  [7]
         [0]   a0  *a1   a2   a3  *a4   a5   a6  *a7

      before  [8]
         [0]   b8
       after  [8]
         [0]   a8

    """
}

type SmallAxis = Int where 1 <= it <= 20

test "each changed cell is marked once on each side, under its own row" (
  rows: SmallAxis,
  columns: SmallAxis,
  picks: List<u16>,
) {
  changed = Set.of(picks.map(pick => Int(pick) % (rows * columns))).keys().sorted()
  var marked = List<Text>()
  for line in labeled_grid(rows, columns, changed).lines() {
    words = line.words().list()
    for word in words {
      if word.starts_with("*") { marked.push("{words[0]} {word}") }
    }
  }

  expected = changed.flat_map(at => ["b", "a"].map(side => "[{at / columns}] *{side}{at}"))
  expect marked.sorted() == expected.sorted()
}
