#!/usr/bin/env python3
"""Runs everyday jobs through the built program. slow/largest.py has the extreme ones."""
from planner import DOWN, INCH, MILLIMETER, RIGHT, check, placements, random_parts, run, work_through

# A job is typed in, and a door is moved 3 in right and 2 in down, pinned and packed around.
run(["typed"], f"2aPly\t96\t48\t3\r1aSide\t34 1/2\t23 1/4\t4\raDoor\t24\t14 3/4\t4\r"
    f"mHHHHHHHHKKKKKKKK{RIGHT * 3}{DOWN * 2}prsq")
saved = check("typed")
assert len(placements(saved)) == 8 and len(saved["layout"]) == 2
assert [(pin["x"], pin["y"]) for pin in placements(saved) if pin["is_pinned"]] == [(3 * INCH, 2 * INCH)]

# The same in millimeters, where an arrow moves 25.
run(["metric", "--metric"], f"2aPly\t2440\t1220\t3\r1aSide\t876.5\t590\t4\raDoor\t610\t374.25\t4\r"
    f"mHHHHHHHHKKKKKKKK{RIGHT * 3}{DOWN * 2}prsq")
saved = check("metric")
assert len(placements(saved)) == 8
assert [(pin["x"], pin["y"]) for pin in placements(saved) if pin["is_pinned"]] == [(75 * MILLIMETER, 50 * MILLIMETER)]

work_through("kitchen", random_parts(40, 40), sheet_count=30, pin_count=10)

# The trim is thought of late. One is less than the blade, and one is wide enough to be an offcut.
for name, trim in [("thin-trim", "1/16"), ("wide-trim", "4")]:
    work_through(name, random_parts(40, 40), sheet_count=30, pin_count=10, trim=trim)
    assert check(name)["job"]["settings"]["trim"] > 0
