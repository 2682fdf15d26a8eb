#!/usr/bin/env python3
"""Runs the built program on 50,000 symbols that share 2,000 axes, many with decimals, and compares every
entry with one that's worked out here. Spacing is left to the tests in src/."""
import os
import random
import re
import struct
import subprocess
from collections import Counter
from dataclasses import dataclass
from decimal import ROUND_HALF_UP, Decimal
from functools import cached_property
from pathlib import Path

STRUCT_CODES = dict(u8="B", i8="b", u16="H", i16="h", u32="I", i32="i", u64="Q", i64="q", f16="e", f32="f")
rng = random.Random(1)


@dataclass
class Symbol:
    name: str
    sizes: list
    axes: list  # For each size, a Symbol or None.
    stored: dict  # For each side, the values. They're small and whole, so every type shows them exactly.

    def __post_init__(self):
        self.element, self.order = rng.choice(list(STRUCT_CODES)), rng.choice(["little", "big"])
        self.factor, self.offset = rng.choice([1, 25, -3]), rng.choice([0, -40])
        self.is_float = self.element[0] == "f"
        if not self.is_float:
            self.factor = rng.choice([self.factor, Decimal("0.015"), Decimal("-0.0078125")])
        self.decimals = rng.choice([None, None, 0, 1, 2, 15])
        self.units = rng.choice(["", f"{self.name}/s"])
        self.owner = f"owner{rng.randrange(20)}@example.com"
        self.edits = [at for at, (old, new) in enumerate(zip(*self.stored.values())) if old != new]

    def packed(self, side):
        values = self.stored[side]
        return struct.pack(f"{'<' if self.order == 'little' else '>'}{len(values)}{STRUCT_CODES[self.element]}", *values)

    def physical(self, stored):
        return Decimal(stored) * self.factor + self.offset

    @cached_property
    def shown(self):
        """The indexes whose values mustn't look alike."""
        if users[self.name]:
            return range(self.sizes[0])
        if not self.sizes[1:]:
            return self.edits
        shown_rows, shown_columns = shown_rows_and_columns(self)
        return [row * self.sizes[1] + column for row in shown_rows for column in shown_columns]

    @cached_property
    def texts(self):
        """Each shown value's text, by its stored value."""
        exact = {values[at]: self.physical(values[at]) for values in self.stored.values() for at in self.shown}
        if self.decimals is None or self.is_float:
            return {stored: f"{number.normalize():f}" for stored, number in exact.items()}
        uses = Counter(rounded(number, self.decimals) for number in exact.values())
        more_places = next(places for places in range(16) if abs(self.factor) * 10 ** places >= 1)
        texts = {stored: rounded(number, self.decimals if uses[rounded(number, self.decimals)] == 1 else more_places)
                 for stored, number in exact.items()}
        assert len(set(map(Decimal, texts.values()))) == len(texts)
        return texts

    def value(self, side, at):
        return self.texts[self.stored[side][at]]

    def marked(self, side, at):
        return f"{'*' * (at in self.edits)}{self.value(side, at)}"

    def in_units(self):
        return f", in {self.units}" if self.units else ""

    def share(self, noun):
        return f"{len(self.edits)} of {counted(len(self.stored['after']), noun)}"


def rounded(number, places):
    number = number.quantize(Decimal(10) ** -places, ROUND_HALF_UP)
    return f"{number if number else abs(number):f}"


def counted(count, noun):
    return f"{count:,} {noun}{'s' * (count != 1)}"


def revised(values):
    after = list(values)
    for _ in range(rng.choice([0, 0, 0, 0, 1, 3])):
        at = rng.randrange(len(after))
        after[at] = rng.choice([after[at] + 1, after[at - 1], rng.randrange(100)])
    return dict(before=values, after=after)


axes_by_size = {
    size: [Symbol(f"axis{size}_{number}", [size], [None], revised(sorted(rng.sample(range(100), size))))
           for number in range(100)]
    for size in range(1, 21)
}
symbols = [axis for axes in axes_by_size.values() for axis in axes]
for number in range(48_000):
    sizes = [rng.randint(1, 20) for _ in range(rng.randint(1, 2))]
    axes = [rng.choice([None, axes_by_size[size][0], rng.choice(axes_by_size[size])]) for size in sizes]
    values = rng.choices(range(100), k=sizes[0] * (sizes[1] if sizes[1:] else 1))
    symbols.append(Symbol(f"s{number}", sizes, axes, revised(values)))
rng.shuffle(symbols)
users = Counter(name for symbol in symbols for name in {axis.name for axis in symbol.axes if axis})

rows, address = [], 0
for symbol in symbols:
    row_axis, column_axis, *_ = [axis.name if axis else "" for axis in symbol.axes] + [""]
    rows.append(f"{column_axis},{symbol.name},{address},{symbol.element},{symbol.order},{symbol.factor},{symbol.offset},"
                f"{symbol.units},{'x'.join(map(str, symbol.sizes))},{symbol.owner},{row_axis},"
                f"{'' if symbol.decimals is None else symbol.decimals}\n")
    address += len(symbol.packed("before"))
rng.shuffle(rows)
Path("symbols.csv").write_text("column_axis,name,address,type,order,factor,offset,units,axes,owner,row_axis,decimals\n" + "".join(rows))
for side in ["before", "after"]:
    Path(f"{side}.bin").write_bytes(b"".join(symbol.packed(side) for symbol in symbols))


def axis_lines(symbol):
    if users[symbol.name]:
        points = [symbol.physical(stored) for stored in symbol.stored["after"]]
        is_in_order = points in (sorted(points), sorted(points, reverse=True))
        yield f"axis of {counted(users[symbol.name], 'symbol')}" + ", out of order in the after image" * (not is_in_order)
    for labeled, axis in zip(["rows", "columns"] if symbol.sizes[1:] else ["points"], symbol.axes):
        if axis:
            yield f"{labeled} by {axis.name}{axis.in_units()}" + f": {axis.share('breakpoint')} moved" * bool(axis.edits)
            yield from (f"[{at}] {axis.value('before', at)} -> {axis.value('after', at)}" for at in axis.edits)


def curve_lines(curve):
    [axis] = curve.axes
    yield f"{curve.share('point')} changed{curve.in_units()}"
    yield "point at before at after" if axis else "point before after"
    for at in curve.edits:
        yield f"[{at}]" + "".join(f"{f' {axis.marked(side, at)}' if axis else ''} {curve.value(side, at)}" for side in curve.stored)


def label(axis, side, at):
    return f"[{at}]={axis.marked(side, at)}" if axis else f"[{at}]"


def shown_rows_and_columns(grid):
    height, width = grid.sizes
    shown_rows = [row for row in range(height) if any(abs(at // width - row) <= 1 for at in grid.edits)]
    shown_columns = [column for column in range(width) if any(abs(at % width - column) <= 1 for at in grid.edits)]
    return shown_rows, shown_columns


def grid_lines(grid):
    """Leaves out the marks of gaps."""
    (_, width), (row_axis, column_axis) = grid.sizes, grid.axes
    shown_rows, shown_columns = shown_rows_and_columns(grid)
    yield f"{grid.share('cell')} changed (marked *){grid.in_units()}"
    for start in range(0, len(shown_columns), 8):
        block = shown_columns[start:start + 8]
        for side in grid.stored:
            yield " ".join([side, *(label(column_axis, side, column) for column in block)])
            for row in shown_rows:
                yield " ".join([label(row_axis, side, row), *(grid.marked(side, row * width + column) for column in block)])


def entry_lines(symbol):
    noun, table_lines = ("cell", grid_lines) if symbol.sizes[1:] else ("point", curve_lines)
    return [*axis_lines(symbol), *(table_lines(symbol) if symbol.edits else [f"{symbol.share(noun)} changed"])]


changed = [symbol for symbol in symbols if symbol.edits or any(axis and axis.edits for axis in symbol.axes)]
owned = {}
for symbol in changed:
    owned.setdefault(symbol.owner, []).append(symbol)

report = subprocess.run(
    [os.environ["PROGRAM"], "before.bin", "after.bin", "-s", "symbols.csv", "--no-mail"],
    check=True, capture_output=True, text=True,
).stdout
summary, *sections = re.split(r"\n(?=== )", report)
assert summary.endswith(f"\n{len(changed):,} symbols and 0 unmapped regions changed.\n"), summary
assert len(sections) == len(owned)
for section, (owner, theirs) in zip(sections, owned.items()):
    assert section.startswith(f"== {owner}: {len(theirs):,} changed symbols ==\n"), owner
    entries = re.findall(r"^(\w+): .*\n((?:  .*\n|\n)*)", section, re.MULTILINE)
    assert [name for name, _ in entries] == [symbol.name for symbol in theirs], owner
    for (name, body), symbol in zip(entries, theirs):
        lines = [" ".join(line.replace("..", "").split()) for line in body.splitlines()]
        assert list(filter(None, lines)) == entry_lines(symbol), (name, body, entry_lines(symbol))

assert sum(not symbol.edits for symbol in changed) > 5_000 and len(symbols) - len(changed) > 5_000
assert report.count("out of order") > 100 and report.count("=*") > 1_000
has_more_places = [
    any(len(text.partition(".")[2]) > symbol.decimals for text in symbol.texts.values())
    for symbol in changed if symbol.edits and symbol.decimals is not None and not symbol.is_float
]
assert min(has_more_places.count(True), has_more_places.count(False)) > 1_000
