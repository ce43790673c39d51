#!/usr/bin/env python3
"""Runs README.md's first example, which has to print just what's shown there."""
import os
import re
import subprocess
import textwrap
from pathlib import Path

from program import PROGRAM

readme = (Path(__file__).resolve().parent.parent / "README.md").read_text(encoding="utf-8")
example = textwrap.dedent(re.search(r"^    \$ .*\n(\n*    .*\n)*", readme, re.MULTILINE)[0])

os.mkdir("bin")
os.symlink(PROGRAM, "bin/bottles")
os.environ["PATH"] = os.path.abspath("bin") + os.pathsep + os.environ["PATH"]

steps = re.split(r"^\$ ", example, flags=re.MULTILINE)[1:]
assert any(step.startswith("bottles shelf report") for step in steps), example
for step in steps:
    command, _, shown = step.partition("\n")
    printed = subprocess.run(command, shell=True, check=True, stdout=subprocess.PIPE).stdout
    assert printed.decode() == shown, (command, printed.decode())
