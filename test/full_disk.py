#!/usr/bin/env python3
"""Interrupts the built program while its writes fail. A limit on file size stands in for a full disk."""
import os
import resource
import signal
import subprocess

from planner import CTRL_C, read_screen, start, wait_for


def allow_writes(program, is_allowed):
    _, most = resource.prlimit(program.pid, resource.RLIMIT_FSIZE)
    resource.prlimit(program.pid, resource.RLIMIT_FSIZE, (most if is_allowed else 0, most))


for ending in [CTRL_C, signal.SIGTERM]:
    folder = "freed" if ending == CTRL_C else "ended"
    keyboard, program = start([folder], stderr=subprocess.PIPE)
    try:
        wait_for(keyboard, "Attempts")
        os.write(keyboard, b"aSide\t30\t20\rsaShelf\t20\t10\r")
        wait_for(keyboard, "Shelf")
        allow_writes(program, False)
        os.write(keyboard, CTRL_C * 2 + b"u")
        wait_for(keyboard, "Undone.")
        os.write(keyboard, b"U")
        wait_for(keyboard, "Shelf")
        if ending == CTRL_C:
            allow_writes(program, True)
            os.write(keyboard, CTRL_C)
        else:
            program.send_signal(ending)
        while read_screen(keyboard):
            pass
        told = program.communicate(timeout=120)[1].decode()
    finally:
        program.kill()

    if ending == CTRL_C:
        with open(f"{folder}/unsaved.json") as file:
            assert program.returncode == 130 and "will be there" in told and "Shelf" in file.read()
    else:
        assert program.returncode == -ending and "your unsaved changes are lost" in told, told
        assert sorted(os.listdir(folder)) == ["cut-list.txt", "job.json"]
