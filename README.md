# calexplain

Engineers who tune an engine or a motor controller keep many revisions of its calibration image, and a diff of the bytes tells them nothing. calexplain compares two such images through a symbol table, and explains in physical units which scalars, curves and maps changed. It writes a report, and mails each engineer the changes to the symbols that they own.

## Running it
You need two images, as raw bytes, and a symbol table. The table is a CSV file with a row for each symbol, which says where it is, how it's stored and who owns it. This is example/symbols.csv:

    name,address,type,order,factor,offset,units,axes,owner,row_axis,column_axis,decimals
    idle_speed,0x00,u16,big,0.25,0,rpm,,ann@example.com,,,
    fan_on_temperature,0x02,u8,,0.75,-48,°C,,ann@example.com,,,
    torque_gain,0x04,f32,little,,,Nm/A,,bo@example.com,,,
    warmup_enrichment,0x08,f16,little,100,0,%,4,ann@example.com,coolant,,
    spark_advance,0x20,i16,big,0.5,0,deg,6x8,bo@example.com,load,speed,1
    speed,0x80,u16,big,0.25,0,rpm,8,ann@example.com,,,0
    load,0x90,u8,,0.5,0,%,6,ann@example.com,,,0
    coolant,0x96,u8,,1,-40,°C,4,ann@example.com,,,
    boost_limit,0x9a,u8,,2,0,kPa,8,cy@example.com,speed,,
    throttle_limit,0xa2,u16,big,0.00152587890625,0,%,,cy@example.com,,,3

So `idle_speed` is a big-endian 16-bit number at address 0, and each step of it is 0.25 rpm. `speed` is a curve of 8 points. `spark_advance` is a map of 6 rows and 8 columns, which are labeled by the points of `load` and `speed`. A curve that's used like that is an *axis*, and its points are *breakpoints*.

Build the program, and compare the example's two images:

    stet build
    tmp/main example/rev_a.bin example/rev_b.bin -s example/symbols.csv --no-mail

The second command prints this report:

    Calibration changes
      before  example/rev_a.bin  164 bytes
      after   example/rev_b.bin  164 bytes
    6 symbols and 1 unmapped region changed.

    == ann@example.com: 3 changed symbols ==

    idle_speed: scalar, u16 big-endian, at 0x00000000-0x00000001
      800 -> 850 rpm

    warmup_enrichment: curve, f16 little-endian, at 0x00000008-0x0000000f
      points by coolant, in °C
      1 of 4 points changed, in %
      point  at  before  at  after
        [1]   0     125   0  137.5

    speed: curve, u16 big-endian, at 0x00000080-0x0000008f
      axis of 2 symbols
      1 of 8 points changed, in rpm
      point  before  after
        [4]    4000   4200

    == bo@example.com: 1 changed symbol ==

    spark_advance: 6x8 map, i16 big-endian, at 0x00000020-0x0000007f
      rows by load, in %
      columns by speed, in rpm: 1 of 8 breakpoints moved
        [4] 4000 -> 4200
      2 of 48 cells changed (marked *), in deg
      before  [3]=3000  [4]=*4000  [5]=5000  [6]=6000
      [1]=20      11.5       14.5      17.5      20.5
      [2]=40       9.0      *12.0     *15.0      18.0
      [3]=60       6.5        9.5      12.5      15.5
       after  [3]=3000  [4]=*4200  [5]=5000  [6]=6000
      [1]=20      11.5       14.5      17.5      20.5
      [2]=40       9.0      *13.5     *17.0      18.0
      [3]=60       6.5        9.5      12.5      15.5

    == cy@example.com: 2 changed symbols ==

    boost_limit: curve, u8, at 0x0000009a-0x000000a1
      points by speed, in rpm: 1 of 8 breakpoints moved
        [4] 4000 -> 4200
      0 of 8 points changed

    throttle_limit: scalar, u16 big-endian, at 0x000000a2-0x000000a3
      40.334 -> 40.762 %

    == Unmapped: 2 changed bytes that no symbol describes ==

    0x00000010-0x00000011: 2 bytes
      12 34 -> 9a bc

A `*` marks a cell that changed or a breakpoint that moved. `boost_limit` is there because its axis moved, though none of its own bytes changed. Changed bytes that no symbol describes come last, as *unmapped*.

### Mailing the owners
Give `--from` in place of `--no-mail`, and set `SMTP` to your relay's HOST:PORT. Each owner of a changed symbol then gets their part of the report, with hex excerpts of both images attached. To try that without a relay, set `SMTP=log`:

    SMTP=log tmp/main example/rev_a.bin example/rev_b.bin -s example/symbols.csv --from cal@example.com -o tmp/report.txt

That saves the report in tmp/report.txt, and prints each mail's text in place of sending it. So it names each owner as not mailed, and exits with 1.

## What's proved
These hold for all images and symbols once they've been read, in any run that doesn't crash or run out of memory.

**The comparison**
- A symbol counts as changed, once, if and only if a byte changed in it or in an axis that it names. A point or a cell does if and only if one of its own bytes changed.
- Each value is decoded from all of its own bytes, in its declared type and byte order. Encoding it again gives the same bytes, even for a NaN.
- The unmapped regions hold exactly the changed bytes that are outside every symbol, each once.
- Symbols are refused before any comparison if and only if two overlap, one names an axis that it can't have, or one doesn't fit in both images.

**The report,** up to the text that's handed over to be written
- It has one entry for each changed symbol, in its owner's section, and lists each unmapped region once, with its bytes in both images.
- A scalar's entry ends with its value before and its value after, by its own scaling and `decimals`.
- It says that the images are identical if and only if no byte changed.
- If the images differ in size, it has the warning, which has first been handed over to be written to standard error.

**The mails,** up to the call of the mail library
- A mail goes to one owner, and two addresses are one owner if and only if they differ in nothing but case. Its plain text has an entry for each of their changed symbols and for nobody else's, the count of any unmapped bytes, and any size warning.
- Both excerpts are attached. Each has its image's bytes for those symbols, and no others but the unmapped ones, which it has if there are at most 1,000.
- Nothing is mailed with `--no-mail`, or before the report has been written. Otherwise every owner is tried unless the relay has failed, and nobody is tried twice.
- An owner counts as mailed only if the library says that the relay accepted their mail. A run that gets that far exits with 0 if every owner counts as mailed, and with 1 if not.

## What's only tested
- **Reading the inputs** is only tested. That includes the options, which image is before and which is after, refusing HEX, S-records and ELF, matching headings, and noticing stray quotes.
- **The arithmetic** of scaling and rounding is only tested, and so is the rule that different values never look alike. Every f16, and drawn floats and integers, are compared with a slow model of the rules below.
- **What a curve's or a map's entry shows** after its name is only tested, including its breakpoints and what it says of axes. Some steps are proved, such as counting an axis's users, but not that the entry is put together from them correctly.
- **The remaining text** is only tested: the rest of an entry's heading, the summary's counts, a mail's subject and HTML copy, and each owner's line on standard error.
- **Output** is only tested: that the report and the warning really get written, that a failure never leaves part of a report in a file, and that `SMTP=log` is recognized. So is talking to the relay, and that a mail which it accepts counts as mailed.

The limits on an address, an axis and an exponent are checked as they're read. Some indexes and sums, mostly in the layout, are checked as they're used, and a bug there would stop the program with exit code 101.

## The finer rules
NOTES.md has the rules that must always hold, and some smaller ones that aren't here.

### Options and exit codes
`--help` lists the options. One that takes a value is refused if it's given twice, in either spelling, so a run has one table. If you move the program, take the TLS helper that's beside it along.

| Exit code | Meaning |
|-|-|
| 0 | The report was written and any mail was sent, whether or not anything changed |
| 1 | The report was written, but some owner wasn't mailed, or may not have been. Standard error says who and why |
| 2 | An option, a setting or an input was refused. Nothing was written or sent |
| 3 | The report couldn't be written. Nothing was sent |

### The images
If their first byte isn't at address 0, give its address, as in `--base 0x80000000`. A symbol that doesn't fit in both images is refused, since the table or `--base` is then wrong.

These files are refused, and any other is taken as raw bytes:
- ELF, which starts with the bytes 7f 45 4c 46.
- Intel HEX or S-records, as UTF-8 text with no zero byte in which some line is a whole record. A line ends with LF, CR or both.
- Intel HEX or S-records, as any file in which more than half of the bytes other than 00 and ff are in whole records. A record is as long as its size byte says, and needs no line end. The first one gives the format.

So a record file that's at least half comment is taken as raw bytes, unless it's text with a record on a line of its own.

Convert a refused file first, as in `objcopy -I ihex -O binary rev_a.hex rev_a.bin`. Converting starts each image at its own lowest record, so if only one revision has a record below the others, its whole image is shifted and its values are wrong. When the images differ in size, the report, every mail and standard error warn of that, with the base address:

    The images differ in size, so check that both start at 0x00008000.

The exit code is the same. A shift goes unnoticed if the sizes are equal.

### The symbol table
It's a CSV file in UTF-8. The header has to name each of these columns once, in any order, but it may leave out `row_axis`, `column_axis` and `decimals`. Headings are matched ignoring case, spaces, hyphens and underscores, so `row axis`, `Row-Axis` and `RowAxis` are all `row_axis`, and two that match one column are refused.

| Column | What it holds |
|-|-|
| name | A name that no other symbol has |
| address | In decimal, or in hex after 0x |
| type | u8, i8, u16, i16, u32, i32, u64, i64, f16 or f32 |
| order | little or big. It may be blank for u8 and i8 |
| factor, offset | physical = raw * factor + offset. Blank means 1 and 0, and the factor can't be 0 |
| units | Any text, or blank |
| axes | Blank for a scalar, `8` for a curve of 8 points, or `6x8` for a map of 6 rows and 8 columns, stored a row at a time |
| owner | One e-mail address, in ASCII |
| row_axis, column_axis | Blank, or the exact name of the curve that has the breakpoints. A curve may have only a `row_axis`, and a scalar neither |
| decimals | Blank, or how many decimal places to show, from 0 to 15 |

An address has to be below 2^56, a curve or a side of a map has at most 100,000,000 points, and an exponent in a factor or an offset is within ±400. A table in which two symbols share a byte is refused.

Other columns are ignored, and that includes a misspelled one. With `row_axes` for `row_axis`, no symbol has a row axis, and nothing warns you.

A note in quotes may have several lines. But two stray quotes, such as ditto marks, make one cell of the rows between them. So the table is refused, by the line where the row starts, if:
- Any cell, even a heading or an ignored one, holds a line break and at least as many commas as separate the header's cells.
- A row has two lines that would each pass for a symbol's row without their quotes, with a cell for every column and an address in its place. The header can't run on to even one such line.

A swallowed row can still pass as a note if it's itself short of a cell, or the row that swallows it is.

### Numbers
`decimals` never changes which symbols are reported, who's mailed, or what the excerpts hold. An integer's physical value is exact if its `decimals` is blank. Otherwise it's rounded once to that many places, so with 3, the example's 40.33355712890625 is 40.334:
- With 2 places, 1.005 is `1.01` and -1.005 is `-1.01`, since a tie goes away from zero. 14 is `14.00`, and -0.004 is `0.00`. With 0 places there's no point.
- A breakpoint goes by its axis's own `decimals`, wherever it's shown.
- Rounding never hides a difference. If two different values in a symbol's entry, or two different breakpoints of an axis, would look alike, even if neither changed, just those get more places: as many as reach the factor's first digit that isn't 0. So with 2 places and a factor of 0.001, you see `1.001 -> 1.004` and never `1.00 -> 1.00`.

A float's `decimals` is checked, but makes no difference. A finite float that isn't zero is shown like this:
- Its exact physical value is the stored value, exactly, times the factor, plus the offset.
- That's rounded to the fewest decimal places, from none upward, at which it still stands for the stored float. A tie goes away from zero, and a number that rounds to zero is 0, with no sign.
- A number stands for a float if (number - offset) / factor is nearer to it than to any other float of the symbol's own type. One that's just halfway between two floats stands for neither, and one that would overflow to infinity stands for none.

So 0.1 shows as 0.1 in either type, an f32 0.1 times 3 as 0.3, and an f16 264.25 as 264.3. Whole digits are never rounded away, so an f32 1e20 shows as 100000002004087734272.

### Axes
A curve that's named as an axis can be anywhere in the table, and symbols may share it. Its points are the breakpoints, in its own type, order, scaling, decimals and units. The table is refused if an axis is missing, isn't a curve, names an axis itself, or hasn't exactly as many points as the rows, columns or points that it labels.

A breakpoint has moved if one of its bytes changed. Every curve and map that uses it then counts as changed, so it's reported and its owner is mailed, even if none of its own bytes changed. The axis is reported once, under its own owner.

Points, rows and columns are numbered from 0. Each value is shown with the breakpoints of its own image, and `*` marks one that moved. An axis's own entry says how many symbols use it. It adds `out of order in the after image` if that image's breakpoints step up somewhere and down somewhere else, or any is a NaN. Equal neighbors, including 0 and -0, make no step.

### The mails
An owner gets one mail, however the table capitalizes their address. The excerpts have all the bytes of the owner's changed symbols, which have no size limit in a mail. If the relay refuses the mail, that owner is named as not mailed.

Every mail also lists the unmapped regions, and its excerpts have their bytes. But if more than 1,000 unmapped bytes changed, as after a rebuild, the excerpts have only the owner's symbols, and the mail has the count of bytes and one line in place of the list:

    Too many to mail: 232,525 regions within 0x00000002-0x0007189a. The report lists them all.

The relay has to offer TLS, unless it's on this machine and you give `--no-tls`. If it needs a login, set `SMTP_LOGIN` to USER:PASSWORD@HOST.

## The code and its tests
src/main.stet has the command line and the files. The layers are src/decoding (bytes to values), src/symbols (the table), src/comparing, src/layout (the report's text) and src/mailing. `stet prove` proves the claims, and `stet test --scripts` runs all of these tests:
- A module's tests are beside it, and the files called sample_*.tests have the helpers that they share.
- src/main.tests and src/end_to_end run the whole command on a simulated machine.
- test/mail.py and test/login.py have the built program mail a real SMTP server on the same machine, with refusals, a 10 MB limit, TLS and a login.
- test/large.py runs two 16 MiB images with 50,000 symbols. It checks every changed value and unmapped byte against Python's decoding, and all twenty owners' mails as they arrive. It also has one of the images refused as Intel HEX.
- test/axes.py runs 50,000 symbols that share 2,000 axes, many with `decimals`, and compares every entry with a model in Python.
- test/run.sh checks the built program's output and exit codes, and test/readme.py checks the example on this page.
