// Whole reports on curves and maps that have axes.
import decoding/sample_images { images_of }
import server/scenarios
import symbols/sample_table { header }
import /src/main { report_of, with_tool }

test "a map's rows and columns are labeled by their breakpoints" with scenarios {
  symbols = """
    {header},row_axis,column_axis
    spark,0x7,u8,,0.5,-30,deg,3x4,bo@example.com,load,speed
    speed,0x0,u8,,100,-3200,rpm,4,ann@example.com,,
    load,0x4,u8,,,-32,%,3,ann@example.com,,
    """
  images = images_of("""
    speed: 42 52 62 72
    load:  52 72 92
    spark: 80 84 88 92
           76 80 84->87 88
           72 76 80 84
    """)
  expected = """
    Calibration changes
      before  old.bin  19 bytes
      after   new.bin  19 bytes
    1 symbol and 0 unmapped regions changed.

    == bo@example.com: 1 changed symbol ==

    spark: 3x4 map, u8, at 0x00000007-0x00000012
      rows by load, in %
      columns by speed, in rpm
      1 of 12 cells changed (marked *), in deg
      before  [1]=2000  [2]=3000  [3]=4000
      [0]=20        12        14        16
      [1]=40        10       *12        14
      [2]=60         8        10        12
       after  [1]=2000  [2]=3000  [3]=4000
      [0]=20        12        14        16
      [1]=40        10     *13.5        14
      [2]=60         8        10        12

    """
  with_tool(() => { expect report_of(symbols, images) == expected })
}

test "a moved breakpoint changes each symbol that uses it, under its own owner" with scenarios {
  symbols = """
    {header},row_axis,column_axis
    speed,0x0,u8,,100,-3200,rpm,4,ann@example.com,,
    load,0x4,u8,,,-32,%,3,ann@example.com,,
    spark,0x7,u8,,0.5,-30,deg,3x4,bo@example.com,load,speed
    fuel,0x13,u8,,,,mg,3x4,cy@example.com,load,speed
    boost_limit,0x1f,u8,,2,,kPa,4,cy@example.com,speed,
    egr,0x23,u8,,,,%,3,cy@example.com,load,
    """
  images = images_of("""
    speed:       42 52 62->64 72
    load:        52 72 92
    spark:       80 84 88 92
                 76 80 84->87 88
                 72 76 80 84
    fuel:        97 98 99 100
                 101 102 103 104
                 105 106 107 108
    boost_limit: 75 80 90 100
    egr:         48 49 50
    """)
  expected = """
    Calibration changes
      before  old.bin  38 bytes
      after   new.bin  38 bytes
    4 symbols and 0 unmapped regions changed.

    == ann@example.com: 1 changed symbol ==

    speed: curve, u8, at 0x00000000-0x00000003
      axis of 3 symbols
      1 of 4 points changed, in rpm
      point  before  after
        [2]    3000   3200

    == bo@example.com: 1 changed symbol ==

    spark: 3x4 map, u8, at 0x00000007-0x00000012
      rows by load, in %
      columns by speed, in rpm: 1 of 4 breakpoints moved
        [2] 3000 -> 3200
      1 of 12 cells changed (marked *), in deg
      before  [1]=2000  [2]=*3000  [3]=4000
      [0]=20        12         14        16
      [1]=40        10        *12        14
      [2]=60         8         10        12
       after  [1]=2000  [2]=*3200  [3]=4000
      [0]=20        12         14        16
      [1]=40        10      *13.5        14
      [2]=60         8         10        12

    == cy@example.com: 2 changed symbols ==

    fuel: 3x4 map, u8, at 0x00000013-0x0000001e
      rows by load, in %
      columns by speed, in rpm: 1 of 4 breakpoints moved
        [2] 3000 -> 3200
      0 of 12 cells changed

    boost_limit: curve, u8, at 0x0000001f-0x00000022
      points by speed, in rpm: 1 of 4 breakpoints moved
        [2] 3000 -> 3200
      0 of 4 points changed

    """
  with_tool(() => { expect report_of(symbols, images) == expected })
}

test "a heading with a space names its column, and a note may have several lines" with scenarios {
  symbols = """
    {header},Row Axis,note
    speed,0x0,u8,,100,-3200,rpm,4,ann@example.com,,"Shared by boost, spark and fuel.
    Ask first."
    boost_limit,0x4,u8,,2,,kPa,4,cy@example.com,speed,
    """
  images = images_of("""
    speed:       42 52 62->64 72
    boost_limit: 75 80 90 100
    """)
  expected = """
    Calibration changes
      before  old.bin  8 bytes
      after   new.bin  8 bytes
    2 symbols and 0 unmapped regions changed.

    == ann@example.com: 1 changed symbol ==

    speed: curve, u8, at 0x00000000-0x00000003
      axis of 1 symbol
      1 of 4 points changed, in rpm
      point  before  after
        [2]    3000   3200

    == cy@example.com: 1 changed symbol ==

    boost_limit: curve, u8, at 0x00000004-0x00000007
      points by speed, in rpm: 1 of 4 breakpoints moved
        [2] 3000 -> 3200
      0 of 4 points changed

    """
  with_tool(() => { expect report_of(symbols, images) == expected })
}

test "a map may have one axis twice, or only one" with scenarios {
  symbols = """
    {header},row_axis,column_axis
    gear,0x0,u8,,,-48,,6,ann@example.com,,
    shift_time,0x6,u8,,10,,ms,6x6,ann@example.com,gear,gear
    clutch,0x2a,u8,,,,,1x6,bo@example.com,,gear
    """
  images = images_of("""
    gear:       49 50 51 52 53 54->55
    shift_time: 50->51 50 50 50 50 50
                50 50 50 50 50 50
                50 50 50 50 50 50
                50 50 50 50 50 50
                50 50 50 50 50 50
                50 50 50 50 50 50->52
    clutch:     97->98 97 97 97 97 97
    """)
  expected = """
    Calibration changes
      before  old.bin  48 bytes
      after   new.bin  48 bytes
    3 symbols and 0 unmapped regions changed.

    == ann@example.com: 2 changed symbols ==

    gear: curve, u8, at 0x00000000-0x00000005
      axis of 2 symbols
      1 of 6 points changed
      point  before  after
        [5]       6      7

    shift_time: 6x6 map, u8, at 0x00000006-0x00000029
      rows by gear: 1 of 6 breakpoints moved
        [5] 6 -> 7
      columns by gear: 1 of 6 breakpoints moved
        [5] 6 -> 7
      2 of 36 cells changed (marked *), in ms
      before  [0]=1  [1]=2  ..  [4]=5  [5]=*6
       [0]=1   *500    500  ..    500     500
       [1]=2    500    500  ..    500     500
          ..
       [4]=5    500    500  ..    500     500
      [5]=*6    500    500  ..    500    *500
       after  [0]=1  [1]=2  ..  [4]=5  [5]=*7
       [0]=1   *510    500  ..    500     500
       [1]=2    500    500  ..    500     500
          ..
       [4]=5    500    500  ..    500     500
      [5]=*7    500    500  ..    500    *520

    == bo@example.com: 1 changed symbol ==

    clutch: 1x6 map, u8, at 0x0000002a-0x0000002f
      columns by gear: 1 of 6 breakpoints moved
        [5] 6 -> 7
      1 of 6 cells changed (marked *)
      before  [0]=1  [1]=2
         [0]    *97     97
       after  [0]=1  [1]=2
         [0]    *98     97

    """
  with_tool(() => { expect report_of(symbols, images) == expected })
}

test "an axis with a mistyped breakpoint is out of order, and one that falls isn't" with scenarios {
  symbols = """
    {header},row_axis
    speed,0x0,u8,,100,-3200,rpm,4,ann@example.com,
    sensor,0x4,u8,,-1,100,,3,ann@example.com,
    flow,0x7,f16,big,,,g/s,2,ann@example.com,
    limit,0xb,u8,,,,,4,bo@example.com,speed
    temperature,0xf,u8,,,,,3,bo@example.com,sensor
    gain,0x12,u8,,,,,2,bo@example.com,flow
    """
  images = images_of("""
    speed:       42 52 62->77 72
    sensor:      65 90->80 80
    flow:        0x3c20 0x4020->0x7e20
    limit:       97 97 97 97
    temperature: 98 98 98
    gain:        99 99
    """)
  expected = """
    Calibration changes
      before  old.bin  20 bytes
      after   new.bin  20 bytes
    6 symbols and 0 unmapped regions changed.

    == ann@example.com: 3 changed symbols ==

    speed: curve, u8, at 0x00000000-0x00000003
      axis of 1 symbol, out of order in the after image
      1 of 4 points changed, in rpm
      point  before  after
        [2]    3000   4500

    sensor: curve, u8, at 0x00000004-0x00000006
      axis of 1 symbol
      1 of 3 points changed
      point  before  after
        [1]      10     20

    flow: curve, f16 big-endian, at 0x00000007-0x0000000a
      axis of 1 symbol, out of order in the after image
      1 of 2 points changed, in g/s
      point  before        after
        [1]   2.063  NaN(0x7e20)

    == bo@example.com: 3 changed symbols ==

    limit: curve, u8, at 0x0000000b-0x0000000e
      points by speed, in rpm: 1 of 4 breakpoints moved
        [2] 3000 -> 4500
      0 of 4 points changed

    temperature: curve, u8, at 0x0000000f-0x00000011
      points by sensor: 1 of 3 breakpoints moved
        [1] 10 -> 20
      0 of 3 points changed

    gain: curve, u8, at 0x00000012-0x00000013
      points by flow, in g/s: 1 of 2 breakpoints moved
        [1] 2.063 -> NaN(0x7e20)
      0 of 2 points changed

    """
  with_tool(() => { expect report_of(symbols, images) == expected })
}
