#!/usr/bin/env python3
"""Checks that README.md's example runs as it's shown, with nothing left out."""
import os
import re
import subprocess
import textwrap
from pathlib import Path

project = Path(__file__).resolve().parent.parent
page = (project / "README.md").read_text(encoding="utf-8")
blocks = re.findall(r"(?<=\n\n)    .*\n(?:\n?    .*\n)*", page)
table, commands, report, *_ = map(textwrap.dedent, blocks)
assert table == (project / "example/symbols.csv").read_text(encoding="utf-8"), table

program, *arguments = commands.splitlines()[-1].split()
assert program == "tmp/main", commands
ran = subprocess.run([os.environ["PROGRAM"], *arguments], cwd=project, capture_output=True, encoding="utf-8", timeout=30)
assert (ran.returncode, ran.stdout, ran.stderr) == (0, report, ""), ran
