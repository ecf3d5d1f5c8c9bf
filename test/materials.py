#!/usr/bin/env python3
"""Runs jobs of several materials through the built program."""
from planner import MATERIALS, RIGHT, buy_and_check, check, placements, random_parts, run, work_through

# The sample job in two materials ends on two sheets of each, with no leftover.
EITHER = RIGHT * 2
SAMPLE = [
    ("Side", "34 1/2", "23 1/4", 4, ""), ("Door", "24", "14 3/4", 4, ""), ("Bottom", "28 1/2", "23 1/4", 2, EITHER),
    ("Shelf", "28 1/4", "20", 2, EITHER), ("Drawer", "29 3/4", "6", 2, ""), ("Rail", "28 1/2", "4", 6, EITHER),
]
SHEETS, LEFTOVER = ("Ply", 96, 48, 4, ""), ("Ply", 40, 26, 1, RIGHT)
MAPLE, BIRCH = "3/4 maple", "1/4 birch"


def add(row, material):
    return "a" + "".join(f"{answer}\t" for answer in row) + f"\x15{material}\r"


stock = add(SHEETS, MAPLE) + add(SHEETS, BIRCH) + add(LEFTOVER, BIRCH) + add(LEFTOVER, MAPLE)
parts = "".join(add(row, material) for material in (MAPLE, BIRCH) for row in SAMPLE)
run(["twice"], f"2{stock}1{parts}{'r' * 10}sq")
saved = check("twice")
assert len(placements(saved)) == 40 and [sheet["id"]["stock"] for sheet in saved["layout"]] == [0, 0, 1, 1]

# A kitchen is short of all three materials, with or without a trim.
for name, trim in [("short", None), ("short-and-trimmed", "1/4")]:
    work_through(name, random_parts(80, 40), sheet_count=1, pin_count=10, all_fit=False, materials=MATERIALS, trim=trim)
    buy_and_check(name)
