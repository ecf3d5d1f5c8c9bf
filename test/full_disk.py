#!/usr/bin/env python3
"""Interrupts the built program while its writes fail. A limit on file size stands in for a full disk."""
import os
import resource
import signal
import subprocess

from planner import CTRL_C, press_ctrl_c, signal_with, start, wait_for


def allow_writes(program, is_allowed):
    _, most = resource.prlimit(program.pid, resource.RLIMIT_FSIZE)
    resource.prlimit(program.pid, resource.RLIMIT_FSIZE, (most if is_allowed else 0, most))


def end_on_full_disk(folder, interrupt):
    """Ctrl-C has to leave the work open, and then this ends it. Returns the exit code, and what was said."""
    keyboard, program = start([folder], stderr=subprocess.PIPE)
    try:
        wait_for(keyboard, "Attempts")
        os.write(keyboard, b"aSide\t30\t20\rsaShelf\t20\t10\r")
        wait_for(keyboard, "Shelf")
        allow_writes(program, False)
        os.write(keyboard, CTRL_C * 2 + b"u")
        wait_for(keyboard, "Undone.")
        os.write(keyboard, b"U")
        wait_for(keyboard, "Shelf")
        interrupt(keyboard, program)
        told = program.communicate(timeout=120)[1].decode()
    finally:
        program.kill()

    return program.returncode, told


def make_room_and_press_ctrl_c(keyboard, program):
    allow_writes(program, True)
    press_ctrl_c(keyboard, program)


code, told = end_on_full_disk("freed", make_room_and_press_ctrl_c)
with open("freed/unsaved.json") as file:
    assert code == 130 and "will be there" in told and "Shelf" in file.read()

code, told = end_on_full_disk("ended", signal_with(signal.SIGTERM))
assert code == -signal.SIGTERM and "your unsaved changes are lost" in told, told
assert sorted(os.listdir("ended")) == ["cut-list.txt", "job.json"]
