# Reviews

## 2027-01-07, at 6c1322d

### What I tried
- **Values:** 400 drawn tables with every type, shared axes, `decimals`, ties, negative factors and bases near 2^56. All 5,186 entries agreed with a new model in exact fractions, in every number, label and `*`.
- **Tables:** a byte-order mark, other encodings and line ends, stray quotes, a file cut short, the same table twice, and about forty odd factors, `decimals` and axis sizes.
- **Files:** pipes, links, odd names, a full disk, an image emptied during a run, eight runs with one `--out`, and images wrapped in HEX, S-records and ELF.
- **Mail, without TLS:** eight kinds of bad reply at each of seven SMTP steps, a size limit, a slow relay, SIGINT and SIGTERM, odd names and units in every part of a mail, and 1,000 and 1,001 unmapped bytes.
- **Size:** 16 MiB images with 8 million regions and 250 mails (15 s), a million-cell map with `decimals` (4 s), and a curve of 100,000,000 points (under 1 s).

### Bugs
**1. An Intel HEX or S-record file whose lines end in CR alone isn't refused, and owners are mailed made-up values.**

    for r in a b; do
      objcopy -I binary -O ihex example/rev_$r.bin tmp/$r.crlf
      tr -d '\n' < tmp/$r.crlf > tmp/$r.hex
    done
    tmp/main tmp/a.hex tmp/b.hex -s example/symbols.csv --no-mail

The right answer is a refusal with exit code 2, as the same files get with CRLF. README.md says that such a file is refused, and these meet NOTES.md's rule: they're UTF-8 with no zero byte, and each line is a whole record. They're uncommon but sound, and objcopy turns them back into the image.

The program exits with 0 and no warning, having decoded the characters as the image. It reports 2 changed symbols where there are 6. `idle_speed`'s 800 -> 850 is missing, and `warmup_enrichment[1]` goes from 53.27 to 26.66, where it really went from 125 to 137.5. With a relay, ann and bo were mailed, and cy, who owns two changed symbols, wasn't. It's the same with `-O srec`, where only bo was mailed.

### For the owner to decide
These are as README.md or NOTES.md describes them, but could hurt a user. The worst is first.
1. **Should more files that aren't raw images be refused?** The example as ELF (`objcopy -I binary -O elf32-little`), as HEX or S-records in UTF-16, or as either with one zero byte at the end, is taken as raw bytes. Each time, made-up values were mailed and `idle_speed`'s change was missed, with exit code 0.
2. **Should a nearly right heading be refused or warned of?** With `row axis` for `row_axis` in the example's table, the column is ignored. `boost_limit` then drops out of the report and of cy's mail although one of its breakpoints moved, with exit code 0.
3. **Should a map's owner be told that its axis is out of order?** With `speed[4]` moved from 4000 to 5500, past its neighbor, only ann's mail says so. Bo and cy, whose map and curve use that axis, get the move but no warning.
4. **Should `decimals` give way for cells that didn't change?** This is NOTES.md's open question. With 2 places and a factor of 0.001, a grid whose only change is 1.04 -> 1.08 shows two unchanged cells as `1.001  1.004`, above `1.02  *1.04`. The ticket asks for `1.00  1.00`, so that the points line up.

## 2027-01-07, a second review, at d339a25

### What I tried
- **TLS and logins:** STARTTLS, TLS from the start on port 465, PLAIN and LOGIN, logins with `@`, `:` and `\`, a certificate for another host, a stalled handshake, and STARTTLS left out or followed by injected text. Also a hang-up and three refusals at each of seven steps of the second mail. No password or mail went in the clear, and what was said of each owner was true.
- **Mails as they arrive:** 300 drawn pairs of images, of unequal sizes and at three bases, with the table's rows shuffled. Each mail's entries agreed with the report, its HTML with its text, and its excerpts' bytes with the images. Also 17 odd addresses, and image names with line breaks, escapes and invalid UTF-8.
- **The command line:** repeated options, near misses of `SMTP=log`, a full or closed standard output or error, `--out` as a hard link to an input, and the report piped back in.
- **Tables:** line numbers after cells of several lines, and 20,000 damaged copies of the example's table. Each copy gave a report or exit code 2, and none a panic.
- **Size:** 2 MiB of changed floats, 64 MiB images that differ throughout, a million symbols with an owner each, an axis with 60,000 users, and a 2048x2048 map changed along its diagonal. Without mail, none took more than about 3 s or 1.5 GB.

### Bugs
I found no new one. The code hasn't changed since the review above, so its bug is still open.

### For the owner to decide
None of these breaks a rule in NOTES.md, but each could hurt a user. The worst is first.

1. **Should README.md's `objcopy` advice warn that both images must start at one address?** objcopy starts each image at that file's lowest record. If one revision gains a record below the others, its whole image is shifted:

       for r in a b; do
         objcopy -I binary -O ihex --change-addresses 0x8000 example/rev_$r.bin tmp/$r.hex
       done
       sed -i '1i :047FFC000102030477' tmp/b.hex
       for r in a b; do objcopy -I ihex -O binary tmp/$r.hex tmp/$r.bin; done
       tmp/main tmp/a.bin tmp/b.bin -s example/symbols.csv --no-mail

   That reports 10 changed symbols where there are 6, and `idle_speed` as 800 -> 64.5 where it's 800 -> 850. With a relay, all three owners were mailed, with exit code 0. Nothing warns that the images differ in size, though the summary gives both sizes.
2. **Should a HEX file with no line ends be refused too?** Follow the first review's bug, with `tr -d '\r\n'` in place of `tr -d '\n'`. objcopy reads that file, but the program decodes its characters, and mailed made-up values to ann and bo with exit code 0. The same misreading follows from a comment line in Latin-1, or 0xff padding at the end, in a file with CRLF. All three are outside NOTES.md's rule, so mending that bug alone may leave them.
3. **Should a cell that swallows a row be refused?** Add a `note` column to the example's table, with a ditto mark (`"`) for `boost_limit` and for `throttle_limit`. CSV reads that as one cell of two lines, so `throttle_limit` is no longer in the table. Its change drops out of cy's mail and shows only as 2 unmapped bytes, with exit code 0.
4. **Should a second `-s` be refused?** Only the last table is read. With `-s example/symbols.csv -s one.csv`, where one.csv has the example's first three lines, ann was mailed, and bo and cy were neither mailed nor named, with exit code 0.
5. **Should an owner's own symbols have a limit in a mail, as unmapped bytes do?** Retuning 600 f32 maps of 16x16 with one owner made a mail of 16 MB. Changing one cell of a 1024x256 f32 map made one of 10.8 MB. Both are over the 10 MB relay limit that an earlier ticket names.
