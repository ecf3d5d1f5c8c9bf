#!/usr/bin/env python3
"""Stops the built program while it's busy, and looks for the work that hadn't been saved."""
import json
import signal

from planner import check_pins_survive, close_terminal, press_ctrl_c, signal_with

SIGNALS = [signal.SIGHUP, signal.SIGINT, signal.SIGQUIT, signal.SIGTERM]
INTERRUPTIONS = {"closed": close_terminal} | {number.name: signal_with(number) for number in SIGNALS}

# These keys would take it minutes, and it mustn't linger over them with the job locked.
for name, interrupt in INTERRUPTIONS.items():
    for count in [100, 2000]:
        check_pins_survive([f"{name}-{count}", "--demo"], "p", "r" * count, interrupt)

# After Ctrl-C, the attempts are the first layout and one repack's.
for count in [30, 2000]:
    check_pins_survive([f"ctrl-c-{count}", "--demo"], "p", "r" * count, press_ctrl_c)
    with open(f"ctrl-c-{count}/unsaved.json") as file:
        assert len(json.load(file)["attempts"]) == 2
