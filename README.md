# calexplain

Compares two firmware calibration images through a symbol table, and explains in physical units which scalars, curves and maps changed. It writes the report, and mails each owner their part with hex excerpts of both images.

## Running it
`stet build` writes the program to tmp/main. If you move it, take the TLS helper that's beside it along.

    tmp/main example/rev_a.bin example/rev_b.bin -s example/symbols.csv --no-mail

That report includes:

    idle_speed: scalar, u16 big-endian, at 0x00000000-0x00000001
      800 -> 850 rpm

    warmup_enrichment: curve, f16 little-endian, at 0x00000008-0x0000000f
      points by coolant, in °C
      1 of 4 points changed, in %
      point  at  before  at  after
        [1]   0     125   0  137.5

    speed: curve, u16 big-endian, at 0x00000080-0x0000008f
      axis of 2 symbols
      1 of 8 points changed, in rpm
      point  before  after
        [4]    4000   4200

    spark_advance: 6x8 map, i16 big-endian, at 0x00000020-0x0000007f
      rows by load, in %
      columns by speed, in rpm: 1 of 8 breakpoints moved
        [4] 4000 -> 4200
      2 of 48 cells changed (marked *), in deg
      before  [3]=3000  [4]=*4000  [5]=5000  [6]=6000
      [1]=20      11.5       14.5      17.5      20.5
      [2]=40       9.0      *12.0     *15.0      18.0
      [3]=60       6.5        9.5      12.5      15.5
       after  [3]=3000  [4]=*4200  [5]=5000  [6]=6000
      [1]=20      11.5       14.5      17.5      20.5
      [2]=40       9.0      *13.5     *17.0      18.0
      [3]=60       6.5        9.5      12.5      15.5

    boost_limit: curve, u8, at 0x0000009a-0x000000a1
      points by speed, in rpm: 1 of 8 breakpoints moved
        [4] 4000 -> 4200
      0 of 8 points changed

    throttle_limit: scalar, u16 big-endian, at 0x000000a2-0x000000a3
      40.334 -> 40.762 %

    == Unmapped: 2 changed bytes that no symbol describes ==

    0x00000010-0x00000011: 2 bytes
      12 34 -> 9a bc

To mail the owners, give `--from`, and set `SMTP` to your relay's HOST:PORT. With `SMTP=log`, each mail's text is printed in place of being sent, so its owner is named as not mailed and the exit code is 1:

    SMTP=log tmp/main example/rev_a.bin example/rev_b.bin -s example/symbols.csv --from cal@example.com -o tmp/report.txt

Every mail also lists the unmapped regions, and its excerpts have their bytes. But if more than 1,000 unmapped bytes changed, as after a rebuild, the excerpts have only the owner's symbols, and the mail has the count of bytes and one line in place of the list:

    Too many to mail: 232,525 regions within 0x00000002-0x0007189a. The report lists them all.

An owner's own symbols have no size limit in a mail. If the relay refuses the mail, that owner is named as not mailed.

The relay has to offer TLS, unless it's on this machine and you give `--no-tls`. If it needs a login, set `SMTP_LOGIN` to USER:PASSWORD@HOST.

Images are raw bytes. If their first byte isn't at address 0, give its address, as in `--base 0x80000000`. These files are refused, and any other is taken as raw bytes:
- ELF, which starts with the bytes 7f 45 4c 46.
- Intel HEX or S-records, as UTF-8 text with no zero byte in which some line is a whole record. A line ends with LF, CR or both.
- Intel HEX or S-records, as any file in which more than half of the bytes other than 00 and ff are in whole records. A record is as long as its size byte says, and needs no line end. The first one gives the format.

So a record file that's at least half comment is taken as raw bytes, unless it's text with a record on a line of its own.

Convert a refused file first, as in `objcopy -I ihex -O binary rev_a.hex rev_a.bin`. Converting starts each image at its own lowest record, so if only one revision has a record below the others, its whole image is shifted and its values are wrong. When the images differ in size, the report, every mail and standard error warn of that, with the base address:

    The images differ in size, so check that both start at 0x00008000.

The exit code is the same. A shift goes unnoticed if the sizes are equal.

An option that takes a value is refused if it's given twice, in either spelling, so a run has one table.

| Exit code | Meaning |
|-|-|
| 0 | The report was written and any mail was sent, whether or not anything changed |
| 1 | The report was written, but some owner wasn't mailed, or may not have been. Standard error says who and why |
| 2 | An option, a setting or an input was refused. Nothing was written or sent |
| 3 | The report couldn't be written. Nothing was sent |

## The symbol table
It's a CSV file in UTF-8, like example/symbols.csv. The header has to name each of these columns once, in any order, but it may leave out `row_axis`, `column_axis` and `decimals`. Headings are matched ignoring case, spaces, hyphens and underscores, so `row axis`, `Row-Axis` and `RowAxis` are all `row_axis`, and two that match one column are refused.

Other columns are ignored, and that includes a misspelled one. With `row_axes` for `row_axis`, no symbol has a row axis, and nothing warns you.

A note in quotes may have several lines. But two stray quotes, such as ditto marks, make one cell of the rows between them. So the table is refused, by the line where the row starts, if:
- Any cell, even a heading or an ignored one, holds a line break and at least as many commas as separate the header's cells.
- A row has two lines that would each pass for a symbol's row without their quotes, with a cell for every column and an address in its place. The header can't run on to even one such line.

A swallowed row that's itself short of a cell can still pass as a note.

| Column | What it holds |
|-|-|
| name | A name that no other symbol has |
| address | In decimal, or in hex after 0x |
| type | u8, i8, u16, i16, u32, i32, u64, i64, f16 or f32 |
| order | little or big. It may be blank for u8 and i8 |
| factor, offset | physical = raw * factor + offset. Blank means 1 and 0, and the factor can't be 0 |
| units | Any text, or blank |
| axes | Blank for a scalar, `8` for a curve of 8 points, or `6x8` for a map of 6 rows and 8 columns, stored a row at a time |
| owner | One e-mail address, in ASCII |
| row_axis, column_axis | Blank, or the exact name of the curve that has the breakpoints. A curve may have only a `row_axis`, and a scalar neither |
| decimals | Blank, or how many decimal places to show, from 0 to 15 |

An address is below 2^56, an axis has at most 100,000,000 points, and an exponent in a factor or an offset is within ±400.

`decimals` never changes which symbols are reported, who's mailed, or what the excerpts hold. An integer's physical value is exact if its `decimals` is blank. Otherwise it's rounded once to that many places, so with 3, the example's 40.33355712890625 is 40.334:
- With 2 places, 1.005 is `1.01` and -1.005 is `-1.01`, since a tie goes away from zero. 14 is `14.00`, and -0.004 is `0.00`. With 0 places there's no point.
- A breakpoint goes by its axis's own `decimals`, wherever it's shown.
- Rounding never hides a difference. If two different values in a symbol's entry, or two different breakpoints of an axis, would look alike, even if neither changed, just those get more places: as many as reach the factor's first digit that isn't 0. So with 2 places and a factor of 0.001, you see `1.001 -> 1.004` and never `1.00 -> 1.00`.

A float's `decimals` is checked, but makes no difference. A finite float that isn't zero is shown like this:
- Its exact physical value is the stored value, exactly, times the factor, plus the offset.
- That's rounded to the fewest decimal places, from none upward, at which it still stands for the stored float. A tie goes away from zero, and a number that rounds to zero is 0, with no sign.
- A number stands for a float if (number - offset) / factor is nearer to it than to any other float of the symbol's own type. One that's just halfway between two floats stands for neither, and one that would overflow to infinity stands for none.

So 0.1 shows as 0.1 in either type, an f32 0.1 times 3 as 0.3, and an f16 264.25 as 264.3. Whole digits are never rounded away, so an f32 1e20 shows as 100000002004087734272.

## Axes
A curve that's named as an axis can be anywhere in the table, and symbols may share it. Its points are the breakpoints, in its own type, order, scaling, decimals and units. The table is refused if an axis is missing, isn't a curve, names an axis itself, or hasn't exactly as many points as the rows, columns or points that it labels.

A breakpoint has moved if one of its bytes changed. Every curve and map that uses it then counts as changed, so it's reported and its owner is mailed, even if none of its own bytes changed. The axis is reported once, under its own owner.

Points, rows and columns are numbered from 0. Each value is shown with the breakpoints of its own image, and `*` marks one that moved. An axis's own entry says how many symbols use it. It adds `out of order in the after image` if that image's breakpoints step up somewhere and down somewhere else, or any is a NaN. Equal neighbors, including 0 and -0, make no step.

## What's proved
These hold for all images and symbols, in any run that doesn't crash or run out of memory.

The comparison, from the symbols and images as they were read:
- A symbol counts as changed, once, if and only if a byte changed in it or in an axis that it names. So when a breakpoint moves, the axis and all of its users count.
- A point, a cell or a breakpoint counts as changed, once, if and only if one of its own bytes did.
- Each stored value is decoded from all of its own bytes, in its declared type and byte order. A float is the one with exactly those bits, and an f32 is a NaN only if IEEE 754 says so.
- Decoding any element and encoding it again gives the same bytes, even for a NaN.
- The unmapped regions hold exactly the changed bytes that are outside every symbol, and no byte is in two.
- A table is refused as overlapping if and only if two symbols share a byte. Such a table is never used for a comparison.
- Once its rows have been read, a table with no overlap is refused if and only if a symbol doesn't fit in both images, or names an axis that it can't have (see Axes, and `row_axis` above).
- The axis that's used is the one symbol with that name.
- An axis's count of users has each symbol that names it once.
- An axis counts as out of order if and only if the after image has a NaN in it, or both a step up and a step down. Telling a NaN, and which of two values is lower, are only tested.

The report, up to the text that's handed over to be written:
- It has one entry for each changed symbol, which starts with its name, in its owner's section.
- A scalar's entry ends with its value before and its value after, each by its own scaling and `decimals`. A float ignores `decimals`. The arithmetic, and when a rounded value gets more places, are only tested.
- Two e-mail addresses count as one owner if and only if they differ in nothing but case.
- It lists each unmapped region once, by address and size, with all of its bytes in both images.
- Its summary says that the images are identical if and only if no byte changed.
- If the images differ in size, it has the warning, with the base address. That standard error has it too is only tested.

What a curve's or a map's entry shows after its name is only tested, in the report and in the mails. That includes an axis's entry. Some of the steps are proved, such as pairing a curve's value with its breakpoint from the same image, but not that the entry is put together from them correctly.

The mails, up to the call of the mail library:
- A mail is addressed to one owner. Its plain text has one entry for each of their changed symbols and for nobody else's.
- If the images differ in size, that text has the warning.
- If any unmapped bytes changed, that text says how many. With up to 1,000 it lists every region, and with more it gives the count of regions and the first and last address.
- Both hex excerpts are attached. Each has all of its image's bytes for those symbols and for any regions that are listed, and no others. So it never has more than 1,000 unmapped bytes.
- Nothing is mailed with `--no-mail`, or before the report has been written.
- Without `--no-mail`, once the report is written, every owner of a changed symbol is tried unless the relay has failed, and nobody is tried twice.
- An owner counts as mailed only if the library says that the relay accepted their mail.
- A run that gets as far as mailing exits with 0 if every owner of a changed symbol counts as mailed, and with 1 if not.

## What's only tested
- Reading the options, the images and the CSV, including which image is taken as before and which as after, that Intel HEX, S-records and ELF are refused, how headings are matched, and that stray quotes don't lose a row.
- Writing the report, including that a failure never leaves part of one in the file.
- Scaling to physical values and writing them as numbers, including rounding to `decimals`, that different values are never shown alike, and that a float's number gives the stored value when it's entered again. Every f16, and drawn floats and integers with drawn factors and offsets, are compared with a slow model of the rules above.
- The tables of a curve's points and a map's cells: that every change is shown, under the right image, with the right scaling and `decimals`, and with its own breakpoints from that image.
- An entry's list of moved breakpoints, its other lines about axes, the rest of its heading, and the counts in the summary.
- A mail's subject and its HTML copy, the wording of each owner's line on standard error, that an accepted mail does count as mailed, and recognizing `SMTP=log`.
- Talking to the relay. test/mail.py and test/login.py use real SMTP servers on the same machine, with refusals, a 10 MB limit, TLS and a login.

test/large.py runs two 16 MiB images with 50,000 symbols. It checks every changed value and unmapped byte against Python's decoding, and all twenty owners' mails as they arrive. It also has one of the images refused as Intel HEX. test/axes.py runs 50,000 symbols that share 2,000 axes, many with `decimals`, and compares every entry with a model in Python.

## What's checked at run time
The limits on an address, an axis and an exponent are checked as they're read. Some indexes and sums, mostly in the layout, are checked as they're used, and a bug there would stop the program with exit code 101.

## The code
src/main.stet has the command line and the files. The layers are src/decoding (bytes to values), src/symbols (the table), src/comparing, src/layout (the report's text) and src/mailing.
