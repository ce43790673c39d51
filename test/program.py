"""How the scripts in this folder run the built program. Each starts in an empty folder."""
import os
import subprocess

PROGRAM = os.environ["PROGRAM"]


def command_line(*args, store="store"):
    return [PROGRAM, store, *args]


def bottles(*args, store="store", timeout=None):
    """Runs a command that has to succeed, and returns the bytes that it printed."""
    command = command_line(*args, store=store)
    return subprocess.run(command, check=True, stdout=subprocess.PIPE, timeout=timeout).stdout
