#!/usr/bin/env python3
"""Runs the built program on real working folders: a large one, and one with odd names."""
import datetime
import filecmp
import os
import random
import subprocess
import time
from pathlib import Path

from program import bottles, command_line


def paths_in(folder):
    return sorted(path.relative_to(folder) for path in Path(folder).rglob("*") if path.is_file())


def assert_same(folder, other):
    assert paths_in(folder) == paths_in(other)
    for path in paths_in(folder):
        assert filecmp.cmp(folder / path, other / path, shallow=False), path


def odd_names():
    paths = sorted(["a", "a b", "a.b/c", "-n", "é" * 127, "\U0010fef0", "\U0010ffff"])
    for path in paths:
        Path("odd", path).parent.mkdir(parents=True, exist_ok=True)
        Path("odd", path).write_text(path)
    os.symlink("odd", "link")

    started = datetime.datetime.now(datetime.timezone.utc).strftime("%Y-%m-%d %H:%M")
    bottles("save", "link", "--note", "épaule")
    ended = datetime.datetime.now(datetime.timezone.utc).strftime("%Y-%m-%d %H:%M")
    number, minute, count, note = bottles("log").decode().split("\t")
    assert (number, count, note) == ("1", "7", "épaule\n") and started <= minute <= ended

    assert bottles("list", "1").decode().splitlines() == [f"{path}@1" for path in paths]
    for path in paths:
        assert bottles("get", "--", f"{path}@1").decode() == path
    bottles("checkout", "1", "odd again/")
    assert_same("odd", "odd again")
    assert os.stat("odd again").st_mode == os.stat("odd").st_mode
    assert os.stat("odd again/a").st_mode == os.stat("odd/a").st_mode


def large_folder():
    """This has 40 meshes of 10 MB, and 500 materials."""
    rng = random.Random(1)
    for i in range(540):
        path = Path(f"work/part{i % 7}/{i}")
        path.parent.mkdir(parents=True, exist_ok=True)
        path.write_bytes(rng.randbytes(10_000_000 if i < 40 else 200))
    assert bottles("save", "work") == b"Snapshot 2: 540 new, 0 changed, 7 gone, 0 unchanged\n"

    with open("work/part0/0", "ab") as mesh:
        mesh.write(b"a new cap")
    assert bottles("save", "work") == b"Snapshot 3: 0 new, 1 changed, 0 gone, 539 unchanged\n"
    bottles("rename", "part1/1@2", "final.obj")
    assert b"\nfinal.obj\n" in bottles("list", "3")
    bottles("forget", "1", "2")


def killed_checkout():
    os.mkdir("out")
    with subprocess.Popen(command_line("checkout", "3", "out/monday")) as checkout:
        while checkout.poll() is None and not any(files for _, _, files in os.walk("out")):
            time.sleep(0.001)
        checkout.kill()

    if not os.path.exists("out/monday"):
        bottles("checkout", "3", "out/monday")
        assert os.listdir("out") == ["monday"]
    assert_same("work", "out/monday")


bottles("init")
odd_names()
large_folder()
killed_checkout()
bottles("verify")
