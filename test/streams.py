#!/usr/bin/env python3
"""Runs the built program on real pipes and devices."""
import os
import subprocess
from pathlib import Path

STORE = [os.environ["PROGRAM"], "store"]
MODEL = b"v 1.0 2.0 3.0\n" * 200_000  # This is more than a pipe holds.


def bottles(*args):
    return subprocess.run([*STORE, *args], check=True, stdout=subprocess.PIPE, timeout=30).stdout


def get_feeds_add():
    """This is `get round | add --as`, when add starts first."""
    os.mkfifo("pipe")
    with subprocess.Popen([*STORE, "add", "pipe", "--as", "copy"]) as add:
        with open("pipe", "wb") as pipe:  # This waits until add is reading.
            pipe.write(bottles("get", "round"))
    assert add.returncode == 0 and bottles("get", "copy") == MODEL


Path("round").write_bytes(MODEL)
bottles("init")
bottles("add", "round")
get_feeds_add()
