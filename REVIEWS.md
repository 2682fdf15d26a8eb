# Reviews

## 2027-01-07, at 6c1322d

### What I tried
- **Values:** 400 drawn tables with every type, shared axes, `decimals`, ties, negative factors and bases near 2^56. All 5,186 entries agreed with a new model in exact fractions, in every number, label and `*`.
- **Tables:** a byte-order mark, other encodings and line ends, stray quotes, a file cut short, the same table twice, and about forty odd factors, `decimals` and axis sizes.
- **Files:** pipes, links, odd names, a full disk, an image emptied during a run, eight runs with one `--out`, and images wrapped in HEX, S-records and ELF.
- **Mail, without TLS:** eight kinds of bad reply at each of seven SMTP steps, a size limit, a slow relay, SIGINT and SIGTERM, odd names and units in every part of a mail, and 1,000 and 1,001 unmapped bytes.
- **Size:** 16 MiB images with 8 million regions and 250 mails (15 s), a million-cell map with `decimals` (4 s), and a curve of 100,000,000 points (under 1 s).

### Bugs
**1. An Intel HEX or S-record file whose lines end in CR alone isn't refused, and owners are mailed made-up values.**

    for r in a b; do
      objcopy -I binary -O ihex example/rev_$r.bin tmp/$r.crlf
      tr -d '\n' < tmp/$r.crlf > tmp/$r.hex
    done
    tmp/main tmp/a.hex tmp/b.hex -s example/symbols.csv --no-mail

The right answer is a refusal with exit code 2, as the same files get with CRLF. README.md says that such a file is refused, and these meet NOTES.md's rule: they're UTF-8 with no zero byte, and each line is a whole record. They're uncommon but sound, and objcopy turns them back into the image.

The program exits with 0 and no warning, having decoded the characters as the image. It reports 2 changed symbols where there are 6. `idle_speed`'s 800 -> 850 is missing, and `warmup_enrichment[1]` goes from 53.27 to 26.66, where it really went from 125 to 137.5. With a relay, ann and bo were mailed, and cy, who owns two changed symbols, wasn't. It's the same with `-O srec`, where only bo was mailed.

### For the owner to decide
These are as README.md or NOTES.md describes them, but could hurt a user. The worst is first.
1. **Should more files that aren't raw images be refused?** The example as ELF (`objcopy -I binary -O elf32-little`), as HEX or S-records in UTF-16, or as either with one zero byte at the end, is taken as raw bytes. Each time, made-up values were mailed and `idle_speed`'s change was missed, with exit code 0.
2. **Should a nearly right heading be refused or warned of?** With `row axis` for `row_axis` in the example's table, the column is ignored. `boost_limit` then drops out of the report and of cy's mail although one of its breakpoints moved, with exit code 0.
3. **Should a map's owner be told that its axis is out of order?** With `speed[4]` moved from 4000 to 5500, past its neighbor, only ann's mail says so. Bo and cy, whose map and curve use that axis, get the move but no warning.
4. **Should `decimals` give way for cells that didn't change?** This is NOTES.md's open question. With 2 places and a factor of 0.001, a grid whose only change is 1.04 -> 1.08 shows two unchanged cells as `1.001  1.004`, above `1.02  *1.04`. The ticket asks for `1.00  1.00`, so that the points line up.
