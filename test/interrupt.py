#!/usr/bin/env python3
"""Stops the built program while it's busy, and looks for the work that hadn't been saved."""
import signal

from planner import check_pins_survive

# These keys would take it minutes, and it mustn't linger over them with the job locked.
for ending in [None, signal.SIGHUP, signal.SIGINT, signal.SIGQUIT, signal.SIGTERM]:
    for count in [100, 2000]:
        check_pins_survive([f"job-{ending}-{count}", "--demo"], "p", "r" * count, ending)
