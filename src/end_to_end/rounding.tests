// Whole reports on symbols that have `decimals`.
import decoding/sample_images { images_of }
import server/scenarios
import symbols/sample_table { header }
import /src/main { report_of, with_tool }

test "each symbol is rounded to its own decimals, unless they're blank" with scenarios {
  symbols = """
    {header},decimals
    throttle,0x0,u16,big,0.00152587890625,,%,,ann@example.com,3
    pedal,0x2,u16,big,0.00152587890625,,%,,ann@example.com,
    advance,0x4,u8,,0.5,-20,deg,,ann@example.com,2
    boost,0x5,u8,,2.5,,kPa,,bo@example.com,0
    gear,0x6,u8,,,,,,bo@example.com,0
    battery,0x7,u8,,0.1,,V,,bo@example.com,1
    """
  images = images_of("""
    throttle: 0x6741->0x685a
    pedal:    0x6741->0x685a
    advance:  65->68
    boost:    65->66
    gear:     65->66
    battery:  120->125
    """)
  expected = """
    Calibration changes
      before  old.bin  8 bytes
      after   new.bin  8 bytes
    6 symbols and 0 unmapped regions changed.

    == ann@example.com: 3 changed symbols ==

    throttle: scalar, u16 big-endian, at 0x00000000-0x00000001
      40.334 -> 40.762 %

    pedal: scalar, u16 big-endian, at 0x00000002-0x00000003
      40.33355712890625 -> 40.7623291015625 %

    advance: scalar, u8, at 0x00000004
      12.50 -> 14.00 deg

    == bo@example.com: 3 changed symbols ==

    boost: scalar, u8, at 0x00000005
      163 -> 165 kPa

    gear: scalar, u8, at 0x00000006
      65 -> 66

    battery: scalar, u8, at 0x00000007
      12.0 -> 12.5 V

    """
  with_tool(() => { expect report_of(symbols, images) == expected })
}

test "a tie goes away from zero, and a zero has no sign" with scenarios {
  symbols = """
    {header},decimals
    up,0x0,u8,,0.015,,,,ann@example.com,2
    down,0x1,i8,,-0.015,,,,ann@example.com,2
    trim,0x2,u8,,0.125,-8.129,,,ann@example.com,2
    carry,0x3,u8,,0.147,,,,ann@example.com,2
    whole,0x4,u8,,,-65.5,,,ann@example.com,0
    """
  images = images_of("""
    up:    67->69
    down:  67->69
    trim:  65->64
    carry: 68->69
    whole: 65->66
    """)
  expected = """
    Calibration changes
      before  old.bin  5 bytes
      after   new.bin  5 bytes
    5 symbols and 0 unmapped regions changed.

    == ann@example.com: 5 changed symbols ==

    up: scalar, u8, at 0x00000000
      1.01 -> 1.04

    down: scalar, i8, at 0x00000001
      -1.01 -> -1.04

    trim: scalar, u8, at 0x00000002
      0.00 -> -0.13

    carry: scalar, u8, at 0x00000003
      10.00 -> 10.14

    whole: scalar, u8, at 0x00000004
      -1 -> 1

    """
  with_tool(() => { expect report_of(symbols, images) == expected })
}

test "a wide integer is rounded from its exact value" with scenarios {
  symbols = """
    {header},decimals
    odometer,0x0,u64,big,0.015,,km,,ann@example.com,2
    fine,0x8,i32,little,9.31322574615478515625e-10,-1,,,ann@example.com,15
    """
  images = images_of("""
    odometer: 0x7a7a7a7a7a7a7a61->0x7a7a7a7a7a7a7a62
    fine:     0x41424344->0x41424345
    """)
  expected = """
    Calibration changes
      before  old.bin  12 bytes
      after   new.bin  12 bytes
    2 symbols and 0 unmapped regions changed.

    == ann@example.com: 2 changed symbols ==

    odometer: scalar, u64 big-endian, at 0x00000000-0x00000007
      132382516293680311.22 -> 132382516293680311.23 km

    fine: scalar, i32 little-endian, at 0x00000008-0x0000000b
      0.066605151630938 -> 0.082230151630938

    """
  with_tool(() => { expect report_of(symbols, images) == expected })
}

test "a grid's cells go by the map's decimals, and its labels by their axes'" with scenarios {
  symbols = """
    {header},row_axis,column_axis,decimals
    load,0x0,u8,,0.390625,,%,3,ann@example.com,,,1
    speed,0x3,u8,,40.25,,rpm,3,ann@example.com,,,
    spark,0x6,u8,,0.0234375,,deg,3x3,bo@example.com,load,speed,2
    """
  images = images_of("""
    load:  48 64->65 80
    speed: 50 75 100
    spark: 64 65 66
           80 81->88 82
           96 97 98
    """)
  expected = """
    Calibration changes
      before  old.bin  15 bytes
      after   new.bin  15 bytes
    2 symbols and 0 unmapped regions changed.

    == ann@example.com: 1 changed symbol ==

    load: curve, u8, at 0x00000000-0x00000002
      axis of 1 symbol
      1 of 3 points changed, in %
      point  before  after
        [1]    25.0   25.4

    == bo@example.com: 1 changed symbol ==

    spark: 3x3 map, u8, at 0x00000006-0x0000000e
      rows by load, in %: 1 of 3 breakpoints moved
        [1] 25.0 -> 25.4
      columns by speed, in rpm
      1 of 9 cells changed (marked *), in deg
         before  [0]=2012.5  [1]=3018.75  [2]=4025
       [0]=18.8        1.50         1.52      1.55
      [1]=*25.0        1.88        *1.90      1.92
       [2]=31.3        2.25         2.27      2.30
          after  [0]=2012.5  [1]=3018.75  [2]=4025
       [0]=18.8        1.50         1.52      1.55
      [1]=*25.4        1.88        *2.06      1.92
       [2]=31.3        2.25         2.27      2.30

    """
  with_tool(() => { expect report_of(symbols, images) == expected })
}

test "a curve's breakpoints go by their axis's decimals" with scenarios {
  symbols = """
    {header},row_axis,decimals
    coolant,0x0,u8,,1.75,-120,C,4,ann@example.com,,0
    enrich,0x4,u8,,0.0078125,,,4,bo@example.com,coolant,
    idle,0x8,u8,,12.5,,rpm,4,bo@example.com,coolant,1
    """
  images = images_of("""
    coolant: 48 64->66 80 96
    enrich:  120 110->112 100 90
    idle:    96 88 80 72->68
    """)
  expected = """
    Calibration changes
      before  old.bin  12 bytes
      after   new.bin  12 bytes
    3 symbols and 0 unmapped regions changed.

    == ann@example.com: 1 changed symbol ==

    coolant: curve, u8, at 0x00000000-0x00000003
      axis of 2 symbols
      1 of 4 points changed, in C
      point  before  after
        [1]      -8     -5

    == bo@example.com: 2 changed symbols ==

    enrich: curve, u8, at 0x00000004-0x00000007
      points by coolant, in C: 1 of 4 breakpoints moved
        [1] -8 -> -5
      1 of 4 points changed
      point   at    before   at  after
        [1]  *-8  0.859375  *-5  0.875

    idle: curve, u8, at 0x00000008-0x0000000b
      points by coolant, in C: 1 of 4 breakpoints moved
        [1] -8 -> -5
      1 of 4 points changed, in rpm
      point  at  before  at  after
        [3]  48   900.0  48  850.0

    """
  with_tool(() => { expect report_of(symbols, images) == expected })
}

test "a breakpoint that would look like another gets more places, though neither moved"
    with scenarios {
  symbols = """
    {header},row_axis,decimals
    lambda_axis,0x0,u8,,0.01,,,3,ann@example.com,,1
    trim,0x3,u8,,,,%,3,bo@example.com,lambda_axis,
    """
  images = images_of("""
    lambda_axis: 101 102 120
    trim:        50->51 50 50
    """)
  expected = """
    Calibration changes
      before  old.bin  6 bytes
      after   new.bin  6 bytes
    1 symbol and 0 unmapped regions changed.

    == bo@example.com: 1 changed symbol ==

    trim: curve, u8, at 0x00000003-0x00000005
      points by lambda_axis
      1 of 3 points changed, in %
      point    at  before    at  after
        [0]  1.01      50  1.01     51

    """
  with_tool(() => { expect report_of(symbols, images) == expected })
}

test "values that would look alike get more places, even in another block of a grid"
    with scenarios {
  symbols = """
    {header},decimals
    fuel,0x0,u8,,0.01,,mg,1x12,ann@example.com,1
    lambda,0xc,u8,,0.001,0.936,,,ann@example.com,2
    """
  images = images_of("""
    fuel:   40 50->51 60 70 80->90 90 100 110->120 120 40 50->60 60
    lambda: 65->68
    """)
  expected = """
    Calibration changes
      before  old.bin  13 bytes
      after   new.bin  13 bytes
    2 symbols and 0 unmapped regions changed.

    == ann@example.com: 2 changed symbols ==

    fuel: 1x12 map, u8, at 0x00000000-0x0000000b
      4 of 12 cells changed (marked *), in mg
      before  [0]    [1]  [2]  [3]   [4]  [5]  [6]   [7]
         [0]  0.4  *0.50  0.6  0.7  *0.8  0.9  1.0  *1.1
       after  [0]    [1]  [2]  [3]   [4]  [5]  [6]   [7]
         [0]  0.4  *0.51  0.6  0.7  *0.9  0.9  1.0  *1.2

      before  [8]  [9]   [10]  [11]
         [0]  1.2  0.4  *0.50   0.6
       after  [8]  [9]   [10]  [11]
         [0]  1.2  0.4   *0.6   0.6

    lambda: scalar, u8, at 0x0000000c
      1.001 -> 1.004

    """
  with_tool(() => { expect report_of(symbols, images) == expected })
}

test "a float's decimals make no difference" with scenarios {
  symbols = """
    {header},decimals
    gain,0x0,f32,big,,,,,ann@example.com,2
    limit,0x4,f16,big,,,A,,ann@example.com,3
    """
  images = images_of("""
    gain:  0x41424344->0x41483030
    limit: 0x4140->0x4240
    """)
  expected = """
    Calibration changes
      before  old.bin  6 bytes
      after   new.bin  6 bytes
    2 symbols and 0 unmapped regions changed.

    == ann@example.com: 2 changed symbols ==

    gain: scalar, f32 big-endian, at 0x00000000-0x00000003
      12.141422 -> 12.511765

    limit: scalar, f16 big-endian, at 0x00000004-0x00000005
      2.625 -> 3.125 A

    """
  with_tool(() => { expect report_of(symbols, images) == expected })
}
