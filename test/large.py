#!/usr/bin/env python3
"""Runs the built program on two 16 MiB images with 50,000 symbols, and checks every changed value
in the report against Python's own decoding. It also checks each owner's mail, as it arrives at a
real SMTP server on this machine."""
import html
import itertools
import math
import os
import random
import re
import struct
import subprocess
from fractions import Fraction
from pathlib import Path

from inputs import write_inputs
from relay import Relay

BASE = 0x8000_0000
IMAGE_SIZE = 16 << 20
STRUCT_CODES = dict(u8="B", i8="b", u16="H", i16="h", u32="I", i32="i", u64="Q", i64="q", f16="e", f32="f")

# These are all different people, however alike their addresses are.
OWNERS = [
    f"{name}@{domain}"
    for name in ["ann", "anna", "a.nn", "ann+cal", "ann2"]
    for domain in ["example.com", "example.org", "mail.example.com", "example.com.au"]
]

rng = random.Random(1)
before = rng.randbytes(IMAGE_SIZE)
after = bytearray(before)
for _ in range(20_000):
    start = rng.randrange(IMAGE_SIZE - 8)
    for at in range(start, start + rng.randint(1, 8)):
        after[at] = before[at] ^ rng.randint(1, 255)

rows = []
expected = {}  # For each changed symbol: its format, factor, offset and changed elements.
owned = {}  # For each owner, in the report's order: the name, start and end of each changed symbol.
is_mapped = bytearray(IMAGE_SIZE)
start = 0
for number in range(50_000):
    element, order = rng.choice(list(STRUCT_CODES)), rng.choice(["little", "big"])
    factor, offset = rng.choice(["1", "0.1", "-0.0234375", "1e3"]), rng.choice(["0", "-273.15"])
    axes = rng.choice([[], [rng.randint(1, 32)], [rng.randint(1, 20), rng.randint(1, 20)]])
    layout = struct.Struct(("<" if order == "little" else ">") + STRUCT_CODES[element])
    start += rng.choice([0, 0, 1, 40])
    end = start + layout.size * math.prod(axes)
    owner = rng.choice(OWNERS)
    rows.append(f"s{number},{BASE + start:#x},{element},{order},{factor},{offset},,"
                f"{'x'.join(map(str, axes))},{rng.choice([owner, owner.upper()])}")
    is_mapped[start:end] = b"\1" * (end - start)

    if before[start:end] != after[start:end]:
        changes = {}
        for index, at in enumerate(range(start, end, layout.size)):
            pair = (before[at:at + layout.size], after[at:at + layout.size])
            if pair[0] != pair[1]:
                changes[divmod(index, axes[1]) if len(axes) == 2 else index] = pair
        expected[f"s{number}"] = (layout, Fraction(factor), Fraction(offset), changes)
        owned.setdefault(owner, []).append((f"s{number}", start, end))
    start = end

rng.shuffle(rows)
write_inputs(before, after, rows)
relay = Relay()
ran = subprocess.run(
    [os.environ["PROGRAM"], "old.bin", "new.bin", "-s", "symbols.csv", "--base", hex(BASE),
     "--from", "tool@example.com", "--no-tls"],
    env={"SMTP": relay.address},
    check=True, capture_output=True, text=True,
)
report = ran.stdout


def shown_changes(shape, lines):
    """Returns the texts before and after, for each element that a symbol's lines show as changed."""
    if shape == "scalar":
        return {0: lines[0].strip().split(" -> ")}
    if shape == "curve":
        return {int(point.strip("[]")): texts for point, *texts in map(str.split, lines[2:])}
    cells = {}
    for label, *words in map(str.split, filter(None, lines[1:])):
        if label in ("before", "after"):
            columns = words
        for column, word in zip(columns, words):
            if word.startswith("*"):
                cells.setdefault((int(label.strip("[]")), int(column.strip("[]"))), []).append(word[1:])
    return cells


def means(text, stored, layout, factor, offset):
    [raw] = layout.unpack(stored)
    if isinstance(raw, int):
        return Fraction(text) == raw * factor + offset
    if math.isnan(raw):
        return text == f"NaN(0x{(stored if layout.format[0] == '>' else stored[::-1]).hex()})"
    if math.isinf(raw):
        return text == str(raw * factor)
    if raw == 0:
        return Fraction(text.removesuffix("(-0)")) == offset
    return Fraction(text) == rounded_float(raw, layout.format[1], factor, offset)


def rounded_float(raw, code, factor, offset):
    """Returns the physical value, rounded to the fewest places that stand for the stored float."""
    bits = int.from_bytes(struct.pack(">" + code, raw), "big")
    neighbors = [struct.unpack(">" + code, (bits + step).to_bytes(struct.calcsize(code), "big"))[0] for step in (-1, 1)]
    overflow = math.copysign(2.0 ** (16 if code == "e" else 128), raw)
    neighbors = [Fraction(near if math.isfinite(near) else overflow) for near in neighbors]
    exact = Fraction(raw) * factor + offset
    for places in itertools.count():
        number = Fraction(math.floor(abs(exact) * 10**places + Fraction(1, 2)), 10**places) * (-1 if exact < 0 else 1)
        entered = (number - offset) / factor
        if all(abs(entered - Fraction(raw)) < abs(entered - near) for near in neighbors):
            return number


entries = re.findall(r"^(s\d+): (?:\d+x\d+ )?(\w+),.*\n((?:  .*\n|\n)*)", report, re.MULTILINE)
assert sorted(name for name, _, _ in entries) == sorted(expected)
for name, shape, body in entries:
    *conversion, changes = expected[name]
    shown = shown_changes(shape, body.rstrip().splitlines())
    assert shown.keys() == changes.keys(), name
    for position, pair in changes.items():
        assert len(shown[position]) == 2, name
        for text, stored in zip(shown[position], pair):
            assert means(text, stored, *conversion), (name, text, stored)

unmapped = []
for address, size in re.findall(r"^(0x\w+)\S*: (\d+) byte", report, re.MULTILINE):
    unmapped += range(int(address, 16) - BASE, int(address, 16) - BASE + int(size))
assert unmapped == [at for at in range(IMAGE_SIZE) if before[at] != after[at] and not is_mapped[at]]
assert len(expected) > 5_000 and len(unmapped) > 5_000

regions = []
for at in unmapped:
    if regions and regions[-1][1] == at:
        regions[-1][1] += 1
    else:
        regions.append([at, at + 1])


def lines_of(start, end, width):
    return [slice(at, min(at + width, end)) for at in range(start, end, width)]


def region_line(start, end):
    if end - start == 1:
        return f"{BASE + start:#x}: 1 byte\n"
    return f"{BASE + start:#x}-{BASE + end - 1:#x}: {end - start} bytes\n"


def byte_changes(start, end):
    return "".join(f"  {before[line].hex(' ')} -> {after[line].hex(' ')}\n" for line in lines_of(start, end, 8))


def excerpt(image, blocks):
    return "".join(
        f"# {title}\n" + "".join(f"{BASE + line.start:#x}  {image[line].hex(' ')}\n" for line in lines_of(start, end, 16))
        for title, start, end in blocks
    )


# The report has each owner's symbols under their name, and then the bytes of every region.
summary, *owner_sections, unmapped_section = re.split(r"\n(?=== )", report)
assert summary.endswith(f"\n{len(expected):,} symbols and {len(regions):,} unmapped regions changed.\n"), summary
assert len(owner_sections) == len(owned) == len(OWNERS)
for section, (owner, symbols) in zip(owner_sections, owned.items()):
    assert section.lower().startswith(f"== {owner}: {len(symbols):,} changed symbols ==\n"), owner
    assert re.findall(r"^(s\d+): ", section, re.MULTILINE) == [name for name, _, _ in symbols], owner
unmapped_heading = f"== Unmapped: {len(unmapped):,} changed bytes that no symbol describes ==\n\n"
assert unmapped_section == unmapped_heading + "".join(region_line(*region) + byte_changes(*region) for region in regions)

# Each owner has one mail, with their section and all of its bytes. The regions are too many to list.
assert [list(map(str.lower, recipients)) for recipients in relay.recipients] == [[owner] for owner in owned]
assert ran.stderr.lower().splitlines() == [f"calexplain: mailed {owner}" for owner in owned], ran.stderr
too_many = (f"Too many to mail: {len(regions):,} regions within {BASE + unmapped[0]:#x}-{BASE + unmapped[-1]:#x}. "
            "The report lists them all.\n")
for section, (owner, symbols), mail in zip(owner_sections, owned.items(), relay.mails):
    plain, marked_up = (mail.get_body([kind]).get_content().replace("\r\n", "\n") for kind in ["plain", "html"])
    assert plain == f"{summary}\n{section}\n{unmapped_heading}{too_many}", owner
    assert html.unescape(marked_up).strip() == f"<pre>{plain}</pre>", owner
    assert [(file.get_filename(), file.get_content()) for file in mail.iter_attachments()] == [
        ("before-hex.txt", excerpt(before, symbols)),
        ("after-hex.txt", excerpt(after, symbols)),
    ], owner

# An image of that size is refused as Intel HEX, with CR or nothing after each record, or in UTF-16.
records = []
for at in range(0, IMAGE_SIZE, 128):
    fields = struct.pack(">BHB", 128, at & 0xFFFF, 0) + after[at:at + 128]
    records.append(f":{fields.hex()}{-sum(fields) & 0xFF:02x}")
for line_end, encoding in [("\r", "ascii"), ("", "ascii"), ("\r\n", "utf-16")]:
    Path("new.hex").write_bytes(line_end.join(records).encode(encoding))
    ran = subprocess.run(
        [os.environ["PROGRAM"], "old.bin", "new.hex", "-s", "symbols.csv", "--base", hex(BASE), "--no-mail"],
        capture_output=True, text=True,
    )
    assert (ran.returncode, ran.stdout) == (2, "") and "new.hex is Intel HEX" in ran.stderr, ran.stderr
