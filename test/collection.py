#!/usr/bin/env python3
"""Runs the built program on a designer's collection: 200 bottle meshes, and two very large files."""
import functools
import math
import os
import random
import re
from pathlib import Path

from program import bottles

SEGMENTS = 240


@functools.cache
def ring(height, radius):
    angles = (2 * math.pi * i / SEGMENTS for i in range(SEGMENTS))
    lines = (f"v {radius * math.cos(a):.5f} {radius * math.sin(a):.5f} {height}\n" for a in angles)
    return "".join(lines).encode()


def mesh(body, shoulder, cap):
    """Returns a bottle's vertices in OBJ form, which take about 2 MB."""
    radii = [30 + body + 4 * math.sin(i / (40 + 9 * body)) for i in range(330)]
    radii += [8 + 22 * (1 - i / 30) ** (0.5 + shoulder / 7) for i in range(30)]
    radii += [9 + cap / 3 + math.sin(i) for i in range(15)]
    return b"".join(ring(height, radius) for height, radius in enumerate(radii))


def check(files, max_steps, favorites=()):
    """Checks every file and its row of the report, and returns the percentage saved."""
    report = bottles("report").decode()
    rows = re.findall(r"(\S+)( \*)? +([\d,]+) +([\d,]+) +(\d+) +[\d,]+$", report, re.MULTILINE)
    assert sorted(row[0] for row in rows) == sorted(files), report
    for name, star, size, stored, steps in rows:
        assert bottles("get", name) == Path(name).read_bytes(), name
        assert bool(star) == (name in favorites), name
        assert int(steps) <= (1 if star else max_steps), name
        assert steps == "0" or int(stored.replace(",", "")) < int(size.replace(",", "")), name
    return float(re.search(r"\((.*)%\)", report)[1])


def many_variants():
    files = []
    for parts in ((b, s, c) for b in range(2) for s in range(10) for c in range(10)):
        files.append("body{}-shoulder{}-cap{}.obj".format(*parts))
        Path(files[-1]).write_bytes(mesh(*parts))
    random.Random(1).shuffle(files)
    favorites = files[-5:]

    bottles("add", *files)
    bottles("favorite", *favorites)
    bottles("repack", "--max-steps", "3")
    assert check(files, 3, favorites) > 93

    roots = re.findall(r"^body\S+", bottles("report").decode(), re.MULTILINE)
    bottles("remove", *roots)
    files = [name for name in files if name not in roots]
    check(files, 3, favorites)
    bottles("remove", *files)


def two_scans():
    scan = random.Random(1).randbytes(200_000_000)
    Path("scan").write_bytes(scan)
    Path("rescan").write_bytes(scan[:70_000_001] + b"a new cap" + scan[70_001_000:])
    bottles("add", "scan", "rescan")
    bottles("repack")
    assert check(["scan", "rescan"], 3) == 50

    # The whole copy is replaced by the file that's based on it.
    [root] = re.findall(r"^\w*scan", bottles("report").decode(), re.MULTILINE)
    variant = "rescan" if root == "scan" else "scan"
    bottles("rename", variant, root, "--replace")
    os.replace(variant, root)
    check([root], 3)


bottles("init")
many_variants()
two_scans()
bottles("verify")
