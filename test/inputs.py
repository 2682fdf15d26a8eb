"""Writes the files that the scripts give to the built program."""
from pathlib import Path


def write_inputs(before, after, rows):
    """Writes old.bin, new.bin and symbols.csv. The rows have only the columns that every table needs."""
    Path("old.bin").write_bytes(bytes(before))
    Path("new.bin").write_bytes(bytes(after))
    header = "name,address,type,order,factor,offset,units,axes,owner"
    Path("symbols.csv").write_text("".join(f"{line}\n" for line in [header, *rows]), encoding="utf-8")
