import comparing/comparison { compare }
import decoding/images { Images }
import symbols/table_file

fn explained(row: Str, before: [u8], after: [u8]) -> Text {
  symbol_table =
    table_file.parse("name,address,type,order,factor,offset,units,axes,owner\n{row},a@b.c")
  compared = compare(symbol_table, Images { base: 0, before, after })
  explain(compared, compared.changed[0])
}

test "a scalar moves from one physical value to another" {
  expect explained("idle,0,u16,little,0.25,0,rpm,", [0x80, 0x0c], [0x49, 0x0d])
    == "idle: scalar, u16 little-endian, at 0x00000000-0x00000001\n  800 -> 850.25 rpm\n"
  expect explained("trim,0,i8,,,,,", [1], [0xff]) == "trim: scalar, i8, at 0x00000000\n  1 -> -1\n"
}

test "a curve lists its changed points" {
  before: [u8] = [0x3c, 0, 0x3e, 0, 0x40, 0]
  after: [u8] = [0x3a, 0, 0x3e, 0, 0x41, 0x40]
  expect explained("warmup,0,f16,big,100,0,%,3", before, after) == """
    warmup: curve, f16 big-endian, at 0x00000000-0x00000005
      2 of 3 points changed, in %
      point  before  after
        [0]     100     75
        [2]     200  262.5

    """
}

test "a map is stored a row at a time" {
  expect explained("spark,0,u8,,0.5,-1,deg,2x3", [0, 1, 2, 3, 4, 5], [0, 1, 2, 9, 4, 5]) == """
    spark: 2x3 map, u8, at 0x00000000-0x00000005
      1 of 6 cells changed (marked *), in deg
      before   [0]   [1]
         [0]    -1  -0.5
         [1]  *0.5     1
       after   [0]   [1]
         [0]    -1  -0.5
         [1]  *3.5     1

    """
}
