#!/usr/bin/env python3
"""Runs the built program on two 16 MiB images with 50,000 symbols, and checks every changed value
in the report against Python's own decoding."""
import math
import os
import random
import re
import struct
import subprocess
from fractions import Fraction
from pathlib import Path

BASE = 0x8000_0000
IMAGE_SIZE = 16 << 20
STRUCT_CODES = dict(u8="B", i8="b", u16="H", i16="h", u32="I", i32="i", u64="Q", i64="q", f16="e", f32="f")

rng = random.Random(1)
before = rng.randbytes(IMAGE_SIZE)
after = bytearray(before)
for _ in range(20_000):
    start = rng.randrange(IMAGE_SIZE - 8)
    for at in range(start, start + rng.randint(1, 8)):
        after[at] = before[at] ^ rng.randint(1, 255)

rows = []
expected = {}  # For each changed symbol: its format, factor, offset and changed elements.
is_mapped = bytearray(IMAGE_SIZE)
start = 0
for number in range(50_000):
    element, order = rng.choice(list(STRUCT_CODES)), rng.choice(["little", "big"])
    factor, offset = rng.choice(["1", "0.1", "-0.0234375", "1e3"]), rng.choice(["0", "-273.15"])
    axes = rng.choice([[], [rng.randint(1, 32)], [rng.randint(1, 20), rng.randint(1, 20)]])
    layout = struct.Struct(("<" if order == "little" else ">") + STRUCT_CODES[element])
    start += rng.choice([0, 0, 1, 40])
    end = start + layout.size * math.prod(axes)
    rows.append(f"s{number},{BASE + start:#x},{element},{order},{factor},{offset},,"
                f"{'x'.join(map(str, axes))},owner{number % 20}@example.com\n")
    is_mapped[start:end] = b"\1" * (end - start)

    if before[start:end] != after[start:end]:
        changes = {}
        for index, at in enumerate(range(start, end, layout.size)):
            pair = (before[at:at + layout.size], after[at:at + layout.size])
            if pair[0] != pair[1]:
                changes[divmod(index, axes[1]) if len(axes) == 2 else index] = pair
        expected[f"s{number}"] = (layout, Fraction(factor), Fraction(offset), changes)
    start = end

rng.shuffle(rows)
Path("symbols.csv").write_text("name,address,type,order,factor,offset,units,axes,owner\n" + "".join(rows))
Path("old.bin").write_bytes(before)
Path("new.bin").write_bytes(after)
report = subprocess.run(
    [os.environ["PROGRAM"], "old.bin", "new.bin", "-s", "symbols.csv", "--base", hex(BASE), "--no-mail"],
    check=True, capture_output=True, text=True,
).stdout


def shown_changes(shape, lines):
    """Returns the texts before and after, for each element that a symbol's lines show as changed."""
    if shape == "scalar":
        return {0: lines[0].strip().split(" -> ")}
    if shape == "curve":
        return {int(point.strip("[]")): texts for point, *texts in map(str.split, lines[2:])}
    cells = {}
    for label, *words in map(str.split, filter(None, lines[1:])):
        if label in ("before", "after"):
            columns = words
        for column, word in zip(columns, words):
            if word.startswith("*"):
                cells.setdefault((int(label.strip("[]")), int(column.strip("[]"))), []).append(word[1:])
    return cells


def means(text, stored, layout, factor, offset):
    [raw] = layout.unpack(stored)
    if isinstance(raw, int):
        return Fraction(text) == raw * factor + offset
    if math.isnan(raw):
        return text == f"NaN(0x{(stored if layout.format[0] == '>' else stored[::-1]).hex()})"
    if math.isinf(raw):
        return text == str(raw * factor)
    unscaled = (Fraction(text.removesuffix("(-0)")) - offset) / factor
    return struct.unpack("f", struct.pack("f", unscaled)) == (raw,)


entries = re.findall(r"^(s\d+): (?:\d+x\d+ )?(\w+),.*\n((?:  .*\n|\n)*)", report, re.MULTILINE)
assert sorted(name for name, _, _ in entries) == sorted(expected)
for name, shape, body in entries:
    *conversion, changes = expected[name]
    shown = shown_changes(shape, body.rstrip().splitlines())
    assert shown.keys() == changes.keys(), name
    for position, pair in changes.items():
        assert len(shown[position]) == 2, name
        for text, stored in zip(shown[position], pair):
            assert means(text, stored, *conversion), (name, text, stored)

unmapped = []
for address, size in re.findall(r"^(0x\w+)\S*: (\d+) byte", report, re.MULTILINE):
    unmapped += range(int(address, 16) - BASE, int(address, 16) - BASE + int(size))
assert unmapped == [at for at in range(IMAGE_SIZE) if before[at] != after[at] and not is_mapped[at]]
assert len(expected) > 5_000 and len(unmapped) > 5_000
