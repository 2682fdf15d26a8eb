# Notes

## Rules that must always hold
1. A symbol has changed if one of its own bytes did, or a breakpoint of one of its axes moved. A changed symbol is reported once, however much changed, and an unchanged one isn't reported. Each owner is mailed once, with all of their changed symbols and nobody else's, or else I'm told that they weren't.
2. A value is decoded from all of its bytes, in its declared byte order.
3. Decoding any element and encoding it again gives the same bytes.
4. A changed byte outside every symbol always appears as unmapped in the report. Every mail either lists them all or says how many there are, and never carries more than 1,000 of them from each image.
5. A table whose entries overlap is refused before anything is compared.
6. Two different stored values of a symbol never look alike in one entry, whatever their `decimals`, and even if neither changed. So a change never looks like no change.
7. A finite float's number, entered again through the same factor and offset, gives the value that's stored.
8. A value is always shown with its own row's and column's breakpoints, from the same image as the value.
9. A number is rounded once, from the exact physical value, even for a 64-bit integer.
10. A file of Intel HEX or S-records is never decoded as raw bytes, whatever its line ends, if more than half of it is records (not counting 00 and ff), or it's UTF-8 text with no zero byte and a record on a line of its own.
11. Nobody gets a report on images of different sizes without the warning.
12. Stray quotes never silently lose me a row from a table that's otherwise sound. Where a row is short of a cell, a swallowed row can pass as a note.

## Other rules
### Options and images
- An option with a value is refused the second time even if the value is the same. `--no-mail` and `--no-tls` may be repeated.
- `--out` can't name one of the inputs.
- A byte that only one image has is a changed, unmapped byte.
- Standard error has the size warning just before the report is written, so a run that's refused doesn't give it.
- A record's checksum isn't checked, and an S-record's size byte is at least 3. If a file meets several of README.md's tests for a format, the first of them names it.

### The table
- The spaces and hyphens that a heading may have are ASCII's. One with a no-break space, or with a tab or a line break between its words, matches no column.
- Spaces around a cell are ignored.
- A `decimals` cell may have leading zeros, as in `02`, but no sign.
- An owner's address outside ASCII, such as jörg@example.de, gets the whole table refused, even with `--no-mail`.
- If several axes are wrong, the refusal names the first by its symbol's address, rows before columns. An overlap is named before any of them.

### The report
- Owners come in the order of their first changed symbol's address.
- "Changed" and "moved" go by the bytes, so one NaN to another is a change, and so is 0 to -0. They're shown as `NaN(0xffffffff)` and `0(-0)`, where the number before `(-0)` is the offset.
- A curve lists only its changed points. A grid shows the rows and columns that have a change and their neighbors, in blocks of eight columns. A gap inside a block is marked `..`, and elsewhere only the numbers show it. A moved breakpoint doesn't add a point, a row or a column.
- An axis is out of order by its exact values, and not its rounded ones. Only its own entry says so, so nothing is said of one that didn't change. The exit code is the same.
- For rule 6, a symbol's rounded values are compared with the others that its entry shows, from both images. An axis's are compared with all of its breakpoints, shown or not, so that a breakpoint reads the same in every entry. Values in different reports aren't compared. Those that get more places don't line up with the rest of a grid.

### The mails
- If no symbol changed, nobody is mailed, even if unmapped bytes did. Unless `--no-mail` was given, standard error says so.
- An owner's entries may show the breakpoints of somebody else's axis, but only the axis's owner gets its bytes in an excerpt. An excerpt has a symbol's bytes even if only its axis moved.
- Each mail is tried once. One that's refused doesn't stop the others, but a relay that's down or refuses the login does. Running the command again mails every owner again.
- A run that's interrupted has named the owners who were mailed so far, and says nothing of the rest. The mail that was on its way may have arrived.
