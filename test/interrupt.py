#!/usr/bin/env python3
"""Stops the built program while it's busy, and looks for the work that hadn't been saved."""
import json
import os
import pty
import select
import signal
import subprocess
import termios
import time

from planner import placements


def read_screen(keyboard):
    """Returns what has been drawn, which is nothing once the program has closed the terminal."""
    assert select.select([keyboard], [], [], 60)[0], "the program has stalled"
    try:
        return os.read(keyboard, 65536)
    except OSError:
        return b""


def wait_for(keyboard, text):
    screen = b""
    while text.encode() not in screen:
        drawn = read_screen(keyboard)
        assert drawn, screen[-2000:]
        screen += drawn


def check_pin_survives(folder, keys):
    """Pins a panel, types the keys, and hangs up before the program is through with them."""
    keyboard, terminal = pty.openpty()
    termios.tcsetwinsize(terminal, (24, 80))
    program = subprocess.Popen([os.environ["PROGRAM"], folder, "--demo"], stdin=terminal, stdout=terminal)
    os.close(terminal)
    try:
        wait_for(keyboard, "Attempts")
        os.write(keyboard, b"p")
        wait_for(keyboard, "unsaved")
        os.write(keyboard, keys.encode())
        time.sleep(0.1)
        program.send_signal(signal.SIGHUP)
        while read_screen(keyboard):
            pass
        program.wait(60)
    finally:
        program.kill()

    with open(f"{folder}/unsaved.json") as file:
        assert sum(placement["is_pinned"] for placement in placements(json.load(file))) == 1


check_pin_survives("held-key", "r" * 100)
