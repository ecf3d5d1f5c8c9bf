#!/usr/bin/env python3
"""Runs very large jobs, and the most that one row can ask for, through the built program.

Set PROGRAM to the program's full path.
"""
import os
import sys
import tempfile

sys.path.insert(0, os.path.join(os.path.dirname(os.path.abspath(__file__)), "..", "test"))
from planner import (
    MATERIALS, RIGHT, buy_and_check, check_pins_survive, close_terminal, random_parts, work_through, write_job,
)

with tempfile.TemporaryDirectory() as folder:
    os.chdir(folder)
    work_through("house", random_parts(400, 40), sheet_count=200, pin_count=100)
    work_through("short-of-stock", random_parts(400, 40), sheet_count=10, pin_count=40, all_fit=False)
    work_through("materials", random_parts(400, 40), sheet_count=3, pin_count=40, all_fit=False, materials=MATERIALS)
    buy_and_check("materials")
    work_through("much-to-buy", [((90, 40), 9999, "lengthwise")] * 2, sheet_count=1, pin_count=5, all_fit=False)
    work_through("small-parts", random_parts(400, 5), sheet_count=10, pin_count=100)
    work_through("tiles", [((1, 1), 9999, "either")], sheet_count=10, pin_count=5)
    work_through("many-sheets", [((90, 40), 9999, "lengthwise")], sheet_count=9999, pin_count=5)
    work_through("trimmed-house", random_parts(400, 40), sheet_count=200, pin_count=100, trim="1/4")
    work_through("trimmed-tiles", [((1, 1), 9999, "either")], sheet_count=10, pin_count=5, trim="1/4")
    work_through("trimmed-sheets", [((90, 40), 9999, "lengthwise")], sheet_count=9999, pin_count=5, trim="1/4")

    # With so many scattered pins, the terminal closes early in a single repack of half a minute.
    write_job("interrupted", [((2, 2), 1000, "either")], sheet_count=2)
    check_pins_survive(["interrupted"], "r" + (RIGHT * 7 + "p") * 100, "r", close_terminal)
