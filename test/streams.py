#!/usr/bin/env python3
"""Runs the built program on real pipes and devices."""
import os
import subprocess
from pathlib import Path

from program import bottles, command_line

MODEL = b"v 1.0 2.0 3.0\n" * 200_000  # This is more than a pipe holds.


def promptly(*args):
    """Runs a command that no stalled pipe may hold up."""
    return bottles(*args, timeout=30)


def get_feeds_add():
    """This is `get round | add --as`, when add starts first."""
    os.mkfifo("pipe")
    with subprocess.Popen(command_line("add", "pipe", "--as", "copy")) as add:
        with open("pipe", "wb") as pipe:  # This waits until add is reading.
            pipe.write(promptly("get", "round"))
    assert add.returncode == 0 and promptly("get", "copy") == MODEL


def no_stalled_pipe_holds_the_store():
    """A change goes through while add waits for any one of its inputs, or get for its reader."""
    os.mkfifo("slow")
    for files in (["slow"], ["round", "slow"], ["slow", "round"]):
        with subprocess.Popen(command_line("add", *files)) as add, open("slow", "wb") as pipe:
            pipe.write(MODEL)
            promptly("repack")
            pipe.write(b"a cap")
        assert add.returncode == 0 and promptly("get", "slow") == MODEL + b"a cap", files
        promptly("remove", "slow")

    os.symlink("/dev/stdout", "link")
    for out in ([], ["-o", "/dev/stdout"], ["-o", "link"]):
        with subprocess.Popen(command_line("get", "round", *out), stdout=subprocess.PIPE) as get:
            first = get.stdout.read(1)
            promptly("repack")
            assert first + get.stdout.read() == MODEL, out


def get_writes_to_a_pipe():
    """This is a shell's `-o >(gzip)`."""
    reader, writer = os.pipe()
    command = command_line("get", "round", "-o", f"/dev/fd/{writer}")
    with subprocess.Popen(command, pass_fds=[writer]) as get, open(reader, "rb") as pipe:
        os.close(writer)
        assert pipe.read() == MODEL
    assert get.returncode == 0


def lost_output_is_a_failed_write():
    os.mkdir("work")
    Path("work/round").write_bytes(MODEL)
    on_snapshots = (["save", "work"], ["log"], ["list", "1"])
    for command in (["get", "round"], ["report"], ["verify"], ["repack"], *on_snapshots):
        with open("/dev/full", "wb") as full:
            ran = subprocess.run(command_line(*command), stdout=full, stderr=subprocess.PIPE)
        assert ran.returncode == 1, ran
        assert ran.stderr == b'bottles: "standard output": the disk is full\n', ran


Path("round").write_bytes(MODEL)
promptly("init")
promptly("add", "round")
get_feeds_add()
no_stalled_pipe_holds_the_store()
get_writes_to_a_pipe()
lost_output_is_a_failed_write()
