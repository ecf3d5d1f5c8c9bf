"""Types into the built program, $PROGRAM, on a pseudo-terminal, and checks what it saves.

`check` saws each sheet on paper, following only the printed cut list, and makes sure that this gives
the job's panels and the offcuts that were added to stock.
"""
import fcntl
import json
import os
import pty
import random
import re
import select
import struct
import subprocess
import termios
import time
from collections import Counter
from fractions import Fraction

INCH = 25_400_000
RIGHT, DOWN = "\x1b[C", "\x1b[B"
WIDEN_BLADE = "o\t\x155/32\r"
OPPOSITE = {"left": "right", "right": "left", "top": "bottom", "bottom": "top"}


def run(arguments, keys):
    """Runs the program until the keys quit it."""
    keyboard, terminal = pty.openpty()
    fcntl.ioctl(terminal, termios.TIOCSWINSZ, struct.pack("4H", 40, 120, 0, 0))
    started = time.monotonic()
    program = subprocess.Popen([os.environ["PROGRAM"], *arguments], stdin=terminal, stdout=terminal)
    os.close(terminal)
    screen = b""
    try:
        while select.select([keyboard], [], [], 120)[0]:
            screen += os.read(keyboard, 65536)
            if keys and b"Attempts" in screen:
                os.write(keyboard, keys.encode())
                keys = ""
        program.kill()
    except OSError:
        pass  # On Linux, this is how a read says that the program has closed the terminal.

    assert program.wait() == 0, screen[-2000:]
    print(f"{arguments[0]}: {time.monotonic() - started:.1f} s")


def inches(text):
    return sum(Fraction(word) for word in text.split()) * INCH


def saw(sheet, rows, kerf):
    """Returns the sizes of the pieces that these rows of a cut list leave."""
    bench = {"whole sheet": sheet}
    for row in rows:
        number, verb, size, which, at = re.split(r"  +", row)[:5]
        piece = bench.pop(which)
        assert piece == tuple(map(inches, size.split(" × "))), row
        measure, edge = at.split(" from the ")
        kept = inches(measure)
        length, width = piece
        assert (verb == "Rip") == (edge in ("top", "bottom")), row
        if verb == "Rip":
            sides = (length, kept), (length, width - kept - kerf)
        else:
            sides = (kept, width), (length - kept - kerf, width)
        assert sides[0][0] <= length and sides[0][1] <= width, row
        bench[f"{edge} of cut {number}"], bench[f"{OPPOSITE[edge]} of cut {number}"] = sides
    return list(bench.values())


def check(folder):
    with open(f"{folder}/job.json") as file:
        saved = json.load(file)
    with open(f"{folder}/cut-list.txt", encoding="utf-8") as file:
        sections = file.read().split("\nSTOCK LEFT")[0].split("\nSHEET ")[1:]

    job = saved["job"]
    assert len(sections) == len(saved["layout"])
    sawn = Counter()
    needed = Counter(
        (stock["length"], stock["width"]) for stock in saved["stock_left"] if stock["name"] == "Ply offcut"
    )
    for section, sheet in zip(sections, saved["layout"]):
        stock = job["stock"][sheet["id"]["stock"]]
        rows = [line for line in section.splitlines()[1:] if line[:1].isdigit()]
        sawn.update(saw((stock["length"], stock["width"]), rows, job["settings"]["kerf"]))
        for placement in sheet["placements"]:
            part = job["parts"][placement["panel"]["part"]]
            size = (part["length"], part["width"])
            assert part["grain"] != ("lengthwise" if placement["is_turned"] else "widthwise")
            needed[size[::-1] if placement["is_turned"] else size] += 1

    assert not needed - sawn, needed - sawn
    return saved


def placements(saved):
    return [placement for sheet in saved["layout"] for placement in sheet["placements"]]


def write_job(folder, parts, sheet_count):
    def sized(name, length, width):
        return {"name": name, "length": int(length * INCH), "width": int(width * INCH)}

    job = {
        "settings": {"unit": "inches", "kerf": INCH // 8, "offcut_length": 12 * INCH, "offcut_width": 4 * INCH},
        "parts": [{**sized("Part", *size), "quantity": count, "grain": grain} for size, count, grain in parts],
        "stock": [{**sized("Ply", 96, 48), "count": sheet_count, "kind": "sheet"}],
    }
    os.mkdir(folder)
    with open(f"{folder}/job.json", "w") as file:
        json.dump({"job": job, "layout": [], "attempts": [], "stock_left": []}, file)


def random_parts(count, largest):
    rng = random.Random(1)
    def side():
        return rng.randint(2 * 8, largest * 8) / 8
    grains = ["lengthwise", "widthwise", "either"]
    return [((side(), side()), rng.randint(1, 4), rng.choice(grains)) for _ in range(count)]


def work_through(folder, parts, sheet_count, pin_count, all_fit=True):
    """Packs a job, changes the blade, moves and pins panels, repacks, looks at each table and saves."""
    write_job(folder, parts, sheet_count)
    pins = (RIGHT + "p") * pin_count
    run([folder], f"r{WIDEN_BLADE}m{RIGHT * 3}{DOWN * 2}p{pins}r234 sq")
    assert (len(placements(check(folder))) == sum(count for _, count, _ in parts)) == all_fit
