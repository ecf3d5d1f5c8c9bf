#!/usr/bin/env python3
"""Measures how often sheets to spare make a repack use more of them. README.md gives the figure.

Each kitchen is repacked three times with 30 sheets on hand, and then afresh with one fewer than that
used. It lost a sheet if every panel is still placed. Set PROGRAM to the program's full path.
"""
import os
import random
import sys
import tempfile
from concurrent.futures import ThreadPoolExecutor

sys.path.insert(0, os.path.join(os.path.dirname(os.path.abspath(__file__)), "..", "test"))
from planner import check, placements, run, whole_sheet_count, write_job

KITCHEN_COUNT = 100


def kitchen(seed):
    """Returns the parts of some cabinets, and 15 to 40 leftovers."""
    rng = random.Random(seed)
    parts = []
    for _ in range(rng.randint(3, 5)):
        count, width = rng.randint(1, 3), rng.choice([15, 18, 21, 24, 30, 36])
        height, depth = rng.choice([(34.5, 23.25), (30, 11.25), (36, 11.25)])
        parts += [
            ((height, depth), 2 * count, "lengthwise"),
            ((width - 1.5, depth), 2 * count, rng.choice(["lengthwise", "either"])),
            ((height - 4, width / 2), 2 * count, "lengthwise"),
            ((width - 1.5, 4), 2 * count, "either"),
        ]
    return parts, [(rng.randint(14, 50), rng.randint(5, 24)) for _ in range(rng.randint(15, 40))]


def loses_a_sheet(seed):
    parts, leftovers = kitchen(seed)

    def repack(sheet_count):
        folder = f"kitchen-{seed}-with-{sheet_count}"
        write_job(folder, parts, sheet_count, leftovers=leftovers)
        run([folder], "rrrsq")
        saved = check(folder)
        return whole_sheet_count(saved), len(placements(saved)) == sum(count for _, count, _ in parts)

    used, is_all_placed = repack(30)
    assert is_all_placed
    return used > 0 and repack(used - 1)[1]


with tempfile.TemporaryDirectory() as scratch, ThreadPoolExecutor(os.cpu_count()) as pool:
    os.chdir(scratch)
    lost = sum(pool.map(loses_a_sheet, range(KITCHEN_COUNT)))
    print(f"{lost} of {KITCHEN_COUNT} kitchens lost a sheet")
    assert lost <= KITCHEN_COUNT / 10
