# Notes

## Open questions about the spec
- "Bytes that no symbol describes are listed as unmapped regions": all of them, or the changed ones? Only the changed ones are listed, since the rest would be most of an image.
- Who hears of unmapped changes? Nobody owns them, so they're in the report and in every mail. If no symbol changed, there's no mail at all.
- The spec names no file formats. An image is raw bytes, and the symbol table is CSV.
- The table gives axis sizes but no axis values, so points, rows and columns go by their numbers.

## Rules that must always hold
1. A changed symbol is reported once, however many of its bytes changed, and an unchanged one isn't reported.
2. A value is decoded from all of its bytes, in its declared byte order.
3. Decoding any element and encoding it again gives the same bytes.
4. A changed byte outside every symbol always appears as unmapped.
5. A table whose entries overlap is refused before anything is compared.
6. A change never looks like no change: two different stored values are never shown alike.
7. Each owner is mailed once, with all of their changed symbols and nobody else's, or else I'm told that they weren't.
