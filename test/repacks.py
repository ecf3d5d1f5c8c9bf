#!/usr/bin/env python3
"""Types jobs that are easy to pack badly into the built program, which repacks with its full effort."""
from planner import RIGHT, check, placements, run, whole_sheet_count


def add_sheets(count):
    return f"2aPly\t96\t48\t{count}\r"


def add_leftovers(*rows):
    return "2" + "".join(f"aPly\t{length}\t{width}\t{count}\t{RIGHT}\r" for count, length, width in rows)


# Leftovers save the fourth sheet, however many are on hand.
for count in [4, 30]:
    run([f"kitchen-{count}"], add_sheets(count) + add_leftovers((7, 36, 15), (8, 47, 8), (8, 28, 15))
        + "1aSide\t34\t11\t18\raShelf\t22\t22\t9\raDoor\t28\t12\t18\raRail\t22\t4\t18\rrrrsq")
    saved = check(f"kitchen-{count}")
    assert len(placements(saved)) == 63 and whole_sheet_count(saved) <= 3

# Thirty leftovers save one sheet, unless it has a pin.
drawers, strips = add_sheets(1) + "1aDrawer\t20\t5\t30\r", add_leftovers((30, 22, 6))
run(["drawers"], f"{drawers}{strips}rsq")
saved = check("drawers")
assert len(saved["layout"]) == 30 and [stock["kind"] for stock in saved["stock_left"]] == ["sheet"]

run(["pinned-drawer"], f"{drawers}p{strips}rsq")
assert [len(sheet["placements"]) for sheet in check("pinned-drawer")["layout"]] == [30]
