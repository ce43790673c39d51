#!/usr/bin/env python3
"""Runs the built program on 1,000 parts of 5 KB, beside a model of 200 MB with the same header."""
import filecmp
import os
import random
import re
import shutil
import struct
from pathlib import Path

from program import bottles

rng = random.Random(1)


def write_stl(path, count):
    Path(path).write_bytes(bytes(80) + struct.pack("<I", count) + rng.randbytes(50 * count))


def check_reads():
    """A part reads at most itself and four others."""
    reads = re.findall(r"part\d+\S* .* ([\d,]+)$", bottles("report").decode(), re.MULTILINE)
    assert len(reads) == 1000 and all(int(size.replace(",", "")) <= 5 * 5084 for size in reads)


os.mkdir("work")
write_stl("work/bottle.stl", 4_000_000)
for i in range(1000):
    write_stl(f"work/part{i:03}.stl", 100)
names = sorted(os.listdir("work"))

bottles("init")
bottles("add", *(f"work/{name}" for name in names))
check_reads()
shutil.rmtree("store")

bottles("init")
bottles("save", "work")
check_reads()
bottles("repack")
check_reads()
bottles("verify")
bottles("checkout", "1", "out")
assert filecmp.cmpfiles("work", "out", names, shallow=False)[0] == names
