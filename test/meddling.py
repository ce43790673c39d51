#!/usr/bin/env python3
"""Runs the built program while another one changes what it's working on."""
import contextlib
import os
import random
import shutil
import struct
import subprocess
from pathlib import Path

from program import bottles, command_line


def files_in(folder):
    return {path.name: path.read_bytes() for path in Path(folder).iterdir()}


def wait_until_read(command, size):
    """Waits until a command has read this many bytes, or has ended."""
    while command.poll() is None:
        with contextlib.suppress(PermissionError):  # It has just ended.
            if int(Path(f"/proc/{command.pid}/io").read_text().split()[1]) >= size:
                return


def stl(triangles):
    return bytes(80) + struct.pack("<I", len(triangles) // 50) + triangles


def growing_model():
    """An STL file's count is raised once it has been read, and then its triangles are appended."""
    triangles, more = random.Random(1).randbytes(200_000_000), bytes(50_000)
    before, after = stl(triangles), stl(triangles + more)
    os.mkdir("work")
    for store, args, name in [
        ("saved", ["save", "work"], "a.stl@1"),
        ("added", ["add", "work/a.stl"], "a.stl"),
    ]:
        bottles("init", store=store)
        empty = files_in(store)
        Path("work/a.stl").write_bytes(before)
        with subprocess.Popen(command_line(*args, store=store), stderr=subprocess.PIPE) as command:
            with open("work/a.stl", "r+b", buffering=0) as model:
                wait_until_read(command, 1_000_000)
                model.write(after[:84])
                model.seek(0, os.SEEK_END)
                model.write(more)
            error = command.stderr.read()

        if command.returncode == 0:
            assert bottles("get", name, store=store) in (before, after[: len(before)], after), args
        else:
            assert command.returncode == 1 and b"work/a.stl" in error, error
            assert files_in(store) == empty


@contextlib.contextmanager
def moving_in(store):
    """Makes a store and a newer copy of it, and gives a function that moves the copy into place."""
    bottles("init", store=store)
    shutil.copytree(store, "laptop")
    Path("new.obj").write_text("new design")
    bottles("add", "new.obj", store="laptop")
    laptop = files_in("laptop")

    def move():
        os.rename(store, f"{store}.old")
        os.rename("laptop", store)

    yield move
    assert files_in(store) == laptop
    bottles("verify", store=f"{store}.old")


def store_moved_during_a_save():
    with moving_in("shelf") as move:
        with subprocess.Popen(command_line("save", "work", store="shelf")) as save:
            wait_until_read(save, 1_000_000)
            move()
    assert save.returncode == 0 and bottles("list", "1", store="shelf.old") == b"a.stl@1\n"


def store_moved_while_add_reads_a_pipe():
    os.mkfifo("pipe")
    with moving_in("rack") as move:
        command = command_line("add", "pipe", store="rack")
        with subprocess.Popen(command) as add, open("pipe", "wb") as pipe:
            move()
            pipe.write(b"a cap")
    assert add.returncode == 0 and bottles("get", "pipe", store="rack.old") == b"a cap"


growing_model()
store_moved_during_a_save()
store_moved_while_add_reads_a_pipe()
