# Notes

## Open questions about the spec
- **Is it right to refuse more tables than the count of commas does?** With ditto marks in several columns, or in the header, a row can be swallowed though no one cell has the header's count of commas. That breaks rule 17, so README.md's second test refuses those too. Neither test can tell a swallowed row that's itself malformed, as by a missing cell, from a note that quotes a row. Refusing every line break in a cell would close that gap, at the cost of notes of several lines.
- **Should a record file that's mostly comment be refused?** If at least half of it is something other than records, it's only refused as UTF-8 text with a record on a line of its own. With no line ends, or with padding or Latin-1, it looks like firmware that has a few records, which has to stay raw. So rule 15 doesn't reach such a file.

## Rules that must always hold
1. A symbol has changed if one of its own bytes did, or a breakpoint of one of its axes moved. A changed symbol is reported once, however much changed, and an unchanged one isn't reported.
2. A value is decoded from all of its bytes, in its declared byte order.
3. Decoding any element and encoding it again gives the same bytes.
4. A changed byte outside every symbol always appears as unmapped in the report, and every mail either lists them all or says how many there are.
5. A table whose entries overlap is refused before anything is compared.
6. A change never looks like no change: two different stored values are never shown alike.
7. Each owner is mailed once, with all of their changed symbols and nobody else's, or else I'm told that they weren't. Their entries may show the breakpoints of somebody else's axis.
8. A finite float's number, entered again through the same factor and offset, gives the value that's stored.
9. However much code was rebuilt, a mail carries at most 1,000 unmapped bytes of each image.
10. When a breakpoint moves, every curve and map that uses it is reported once, and its owner is mailed or I'm told that they weren't.
11. A value is always shown with its own row's and column's breakpoints, from the same image as the value.
12. A number is rounded once, from the exact physical value, even for a 64-bit integer.
13. `decimals` never changes which symbols are reported, who's mailed, or what the excerpts hold.
14. A table with no `decimals` shows every integer's physical value exactly.
15. An image saved as Intel HEX or S-records is never decoded as raw bytes, whatever its line ends.
16. Nobody gets a report on images of different sizes without the warning.
17. Stray quotes never silently lose me a row.
18. Different values in one entry never look alike, even unchanged ones, whatever their `decimals`.

## Other rules
- Of the bytes that no symbol describes, only the changed ones are unmapped.
- If no symbol changed, nobody is mailed, even if unmapped bytes did. Unless `--no-mail` was given, standard error says so. The exit code is 0.
- An owner's address outside ASCII, such as jörg@example.de, gets the whole table refused, even with `--no-mail`.
- The images may differ in size. A byte that only one has is a changed, unmapped byte. Standard error has the warning just before the report is written, so a run that's refused doesn't give it.
- Images are raw bytes and the table is CSV. A record's checksum isn't checked, and an S-record's size byte is at least 3. If a file meets several of README.md's tests for a format, the first of them names it.
- A symbol that doesn't fit in both images is refused, since the table or `--base` is then wrong.
- "Changed" goes by the bytes, so one NaN to another is a change, and so is 0 to -0. They're shown as `NaN(0xffffffff)` and `0(-0)`, where the number before `(-0)` is the offset. The same goes for a breakpoint that has "moved".
- Points, rows and columns go by their numbers, from 0, and by their breakpoints too if they have an axis.
- The spaces and hyphens that a heading may have are ASCII's. One with a no-break space, or with a tab or a line break between its words, matches no column.
- An axis's name has to match in case. Spaces around it are ignored, as in every cell.
- If several axes are wrong, the refusal names the first by its symbol's address, rows before columns. An overlap is named before any of them.
- An axis may rise or fall. It's only said to be out of order in its own entry, so nothing is said of one that didn't change. It makes no difference to the exit code.
- A curve lists only its changed points. A grid shows the rows and columns that have a change and their neighbors, in blocks of eight columns. A gap inside a block is marked `..`, and elsewhere only the numbers show it. A moved breakpoint doesn't add a point, a row or a column.
- For rules 6 and 18, a symbol's rounded values are compared with the others that its entry shows, from both images. An axis's are compared with all of its breakpoints, shown or not, so that a breakpoint reads the same in every entry. Values in different reports aren't compared. Those that get more places don't line up with the rest of a grid.
- An axis is out of order by its exact values, whatever its `decimals`.
- A `decimals` cell may have leading zeros, as in `02`, but no sign.
- Owners' addresses that differ only in case are one owner. Owners come in the order of their first changed symbol's address.
- An excerpt has all the bytes of the owner's changed symbols, however large they are, and even if only their axis moved. It has an axis's bytes only for the axis's owner. Only unmapped bytes count toward the 1,000.
- Each mail is tried once. One that's refused doesn't stop the others, but a relay that's down or refuses the login does. Running the command again mails every owner again.
- A run that's interrupted has named the owners who were mailed so far, and says nothing of the rest. The mail that was on its way may have arrived.
- An option with a value is refused the second time even if the value is the same. `--no-mail` and `--no-tls` may be repeated.
- `--out` can't name one of the inputs.
- An address is below 2^56, an axis has at most 100,000,000 points, and an exponent in a factor or an offset is within ±400.
