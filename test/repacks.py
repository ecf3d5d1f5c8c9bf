#!/usr/bin/env python3
"""Types jobs that are easy to pack badly into the built program, which repacks with its full effort."""
from planner import RIGHT, check, placements, run, whole_sheet_count


def add_sheets(count):
    return f"2aPly\t96\t48\t{count}\r"


def add_leftovers(*rows):
    return "2" + "".join(f"aPly\t{length}\t{width}\t{count}\t{RIGHT}\r" for count, length, width in rows)


def cut_list(folder):
    with open(f"{folder}/cut-list.txt", encoding="utf-8") as file:
        return file.read()


# Leftovers save the fourth sheet, however many are on hand.
for count in [4, 30]:
    run([f"kitchen-{count}"], add_sheets(count) + add_leftovers((7, 36, 15), (8, 47, 8), (8, 28, 15))
        + "1aSide\t34\t11\t18\raShelf\t22\t22\t9\raDoor\t28\t12\t18\raRail\t22\t4\t18\rrrrsq")
    saved = check(f"kitchen-{count}")
    assert len(placements(saved)) == 63 and whole_sheet_count(saved) <= 3

# Thirty leftovers save one sheet, unless it has a pin.
drawers, strips = add_sheets(1) + "1aDrawer\t20\t5\t30\r", add_leftovers((30, 22, 6))
run(["drawers"], f"{drawers}{strips}rsq")
saved = check("drawers")
assert len(saved["layout"]) == 30 and [stock["kind"] for stock in saved["stock_left"]] == ["sheet"]

run(["pinned-drawer"], f"{drawers}p{strips}rsq")
assert [len(sheet["placements"]) for sheet in check("pinned-drawer")["layout"]] == [30]

# A back and a side fit around a pinned door, and a longer back can't.
door = add_sheets(1) + "1aDoor\t30\t20\rp"
run(["door"], f"{door}aBack\t36\t30\raSide\t32\t22\rrsq")
saved = check("door")
assert len(placements(saved)) == 3 and "Buy" not in cut_list("door")
assert [(pin["x"], pin["y"]) for pin in placements(saved) if pin["is_pinned"]] == [(0, 0)]

run(["long-back"], f"{door}aBack\t66\t30\rrsq")
assert "pinned A1 is in the way: unpin or add stock" in cut_list("long-back")
