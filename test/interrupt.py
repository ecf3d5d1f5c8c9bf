#!/usr/bin/env python3
"""Stops the built program while it's busy, and looks for the work that hadn't been saved."""
import json
import signal

from planner import CTRL_C, check_pins_survive

# These keys would take it minutes, and it mustn't linger over them with the job locked.
for ending in [None, signal.SIGHUP, signal.SIGINT, signal.SIGQUIT, signal.SIGTERM]:
    for count in [100, 2000]:
        check_pins_survive([f"job-{ending}-{count}", "--demo"], "p", "r" * count, ending)

# After Ctrl-C, the attempts are the first layout and one repack's.
for count in [30, 2000]:
    check_pins_survive([f"ctrl-c-{count}", "--demo"], "p", "r" * count, CTRL_C)
    with open(f"ctrl-c-{count}/unsaved.json") as file:
        assert len(json.load(file)["attempts"]) == 2
