"""Types into the built program, $PROGRAM, on a pseudo-terminal, and checks what it saves.

`check` saws each sheet on paper, following only the printed cut list, and makes sure that this gives
each panel under its label and from its place, and the offcuts that were added to stock, with no
wood from a whole sheet's trim.
"""
import fcntl
import json
import os
import pty
import random
import re
import select
import signal
import struct
import subprocess
import termios
import time
from collections import Counter
from fractions import Fraction
from itertools import cycle

INCH, MILLIMETER = 25_400_000, 1_000_000
UNITS = {"inches": INCH, "millimeters": MILLIMETER}
RIGHT, DOWN = "\x1b[C", "\x1b[B"
MATERIALS = ("3/4 maple", "1/2 birch", "1/4 birch")
CTRL_C = b"\x03"
WIDEN_BLADE = "o\t\x155/32\r"


def start(arguments, stderr=None):
    """Returns the other end of the program's terminal, and the program."""
    keyboard, terminal = pty.openpty()
    fcntl.ioctl(terminal, termios.TIOCSWINSZ, struct.pack("4H", 40, 120, 0, 0))
    program = subprocess.Popen([os.environ["PROGRAM"], *arguments], stdin=terminal, stdout=terminal, stderr=stderr)
    os.close(terminal)
    return keyboard, program


def read_screen(keyboard):
    """Returns what has been drawn, which is nothing once the program has closed the terminal."""
    assert select.select([keyboard], [], [], 120)[0], "the program has stalled"
    try:
        return os.read(keyboard, 65536)
    except OSError:
        return b""  # On Linux, this is how a read says that the program has closed the terminal.


def wait_for(keyboard, text):
    screen = b""
    while text.encode() not in screen:
        drawn = read_screen(keyboard)
        assert drawn, screen[-2000:]
        screen += drawn


def read_to_end(keyboard):
    screen = b""
    while drawn := read_screen(keyboard):
        screen += drawn
    return screen


def run(arguments, keys):
    """Runs the program until the keys quit it."""
    started = time.monotonic()
    keyboard, program = start(arguments)
    try:
        wait_for(keyboard, "Attempts")
        os.write(keyboard, keys.encode())
        screen = read_to_end(keyboard)
        assert program.wait() == 0, screen[-2000:]
    finally:
        program.kill()

    print(f"{arguments[0]}: {time.monotonic() - started:.1f} s")


# The ways to interrupt the program. Each is called with what `start` returned.
def press_ctrl_c(keyboard, _program):
    os.write(keyboard, CTRL_C)
    read_to_end(keyboard)


def close_terminal(keyboard, program):
    os.close(keyboard)
    program.send_signal(signal.SIGHUP)


def signal_with(number):
    def interrupt(keyboard, program):
        program.send_signal(number)
        read_to_end(keyboard)
    return interrupt


def letter(index):
    return (letter(index // 26 - 1) if index >= 26 else "") + chr(65 + index % 26)


def saw(sheet, rows, kerf, read):
    """Follows these rows of a cut list. For each that frees something, returns its labels, and the
    sides of that cut which are never picked up again, as (x, y, length, width).
    """
    bench = {"whole sheet": (0, 0, *sheet)}
    freed = []
    for row in rows:
        number, verb, size, which, at, *frees = re.split(r"  +", row)
        x, y, length, width = bench.pop(which)
        assert (length, width) == tuple(map(read, size.split(" × "))), row
        measure, edge = at.split(" from the ")
        assert (verb == "Rip") == (edge in ("top", "bottom")), row
        whole = width if verb == "Rip" else length
        kept = read(measure)
        assert 0 < kept < whole, row
        near, far = (kept, whole - kept - kerf)[::1 if edge in ("top", "left") else -1]
        if verb == "Rip":
            sides = {"top": (x, y, length, near), "bottom": (x, y + near + kerf, length, far)}
        else:
            sides = {"left": (x, y, near, width), "right": (x + near + kerf, y, far, width)}
        bench.update((f"{name} of cut {number}", side) for name, side in sides.items())
        if frees:
            freed.append((frees[0].split(", "), [f"{name} of cut {number}" for name in sides]))

    return [(labels, [bench[name] for name in names if name in bench]) for labels, names in freed]


def check(folder):
    with open(f"{folder}/job.json") as file:
        saved = json.load(file)
    with open(f"{folder}/cut-list.txt", encoding="utf-8") as file:
        heading, *sections = file.read().split("\nSTOCK LEFT")[0].split("\nSHEET ")

    unit = UNITS[re.search(r"length × width in (\w+)", heading)[1]]
    def read(text):
        return sum(Fraction(word) for word in text.split()) * unit

    job = saved["job"]
    kerf = read(re.search(r"The blade is (.*) wide", heading)[1])
    assert len(sections) == len(saved["layout"]) and kerf == job["settings"]["kerf"]
    trim_line = re.search(r"Whole sheets lose (.*) at each edge", heading)
    trim = read(trim_line[1]) if trim_line else 0
    assert trim == job["settings"]["trim"]
    offcuts = Counter(
        (stock["material"], stock["length"], stock["width"])
        for stock in saved["stock_left"] if stock["name"].endswith(" offcut")
    )
    for section, sheet in zip(sections, saved["layout"]):
        stock = job["stock"][sheet["id"]["stock"]]
        material = stock["material"]
        assert material in section.splitlines()[1]
        margin = trim if stock["kind"] == "sheet" else 0
        panels = {}
        for placement in sheet["placements"]:
            panel = placement["panel"]
            part = job["parts"][panel["part"]]
            assert part["material"] == material
            assert part["grain"] != ("lengthwise" if placement["is_turned"] else "widthwise")
            size = (part["length"], part["width"])[::-1 if placement["is_turned"] else 1]
            panels[f"{letter(panel['part'])}{panel['number']}"] = (placement["x"], placement["y"], *size)

        rows = [line for line in section.splitlines()[1:] if line[:1].isdigit()]
        for labels, sides in saw((stock["length"], stock["width"]), rows, kerf, read):
            for label in sorted(labels, key=lambda label: label == "offcut"):
                if label == "offcut":
                    side = next(side for side in sides if offcuts[(material, *side[2:])] > 0)
                    offcuts[(material, *side[2:])] -= 1
                else:
                    side = panels.pop(label)
                assert side in sides, (label, side, sides)
                sides.remove(side)
                x, y, length, width = side
                assert min(x, y, stock["length"] - x - length, stock["width"] - y - width) >= margin, (label, side)
        if "It needs no cuts." in section:
            assert margin == 0 and panels.popitem()[1] == (0, 0, stock["length"], stock["width"])
        assert not panels, panels

    assert not any(offcuts.values()), offcuts
    return saved


def placements(saved):
    return [placement for sheet in saved["layout"] for placement in sheet["placements"]]


def whole_sheet_count(saved):
    return sum(saved["job"]["stock"][sheet["id"]["stock"]]["kind"] == "sheet" for sheet in saved["layout"])


def write_job(folder, parts, sheet_count, materials=("",), leftovers=()):
    """The parts take the materials in turn, and each material has this many sheets, and these leftovers."""
    def sized(name, length, width):
        return {"name": name, "length": int(length * INCH), "width": int(width * INCH)}

    job = {
        "settings": {"unit": "inches", "kerf": INCH // 8, "offcut_length": 12 * INCH, "offcut_width": 4 * INCH},
        "parts": [
            {**sized("Part", *size), "quantity": count, "grain": grain, "material": material}
            for (size, count, grain), material in zip(parts, cycle(materials))
        ],
        "stock": [
            {**sized("Ply", *size), "count": count, "kind": kind, "material": material}
            for material in materials
            for size, count, kind in [((96, 48), sheet_count, "sheet"), *((size, 1, "leftover") for size in leftovers)]
            if count > 0
        ],
    }
    os.mkdir(folder)
    with open(f"{folder}/job.json", "w") as file:
        json.dump({"job": job, "layout": [], "attempts": [], "stock_left": []}, file)


def random_parts(count, largest):
    rng = random.Random(1)
    def side():
        return rng.randint(2 * 8, largest * 8) / 8
    grains = ["lengthwise", "widthwise", "either"]
    return [((side(), side()), rng.randint(1, 4), rng.choice(grains)) for _ in range(count)]


def work_through(folder, parts, sheet_count, pin_count, all_fit=True, materials=("",), trim=None):
    """Packs a job, changes the blade and any trim, moves and pins panels, repacks, looks at each table
    and saves.
    """
    write_job(folder, parts, sheet_count, materials)
    pins = (RIGHT + "p") * pin_count
    set_trim = f"o\t\t\t\t\x15{trim}\r" if trim else ""
    run([folder], f"r{WIDEN_BLADE}{set_trim}m{RIGHT * 3}{DOWN * 2}p{pins}r234 5sq")
    assert (len(placements(check(folder))) == sum(count for _, count, _ in parts)) == all_fit


def buy_and_check(folder):
    """Adds the sheets that the cut list says to buy. That has to place every panel, and use them all."""
    with open(f"{folder}/cut-list.txt", encoding="utf-8") as file:
        to_buy = {material: int(count) for count, material in re.findall(r"Buy (\d+) sheets? of (.*),", file.read())}
    counts = [stock["count"] + to_buy[stock["material"]] for stock in check(folder)["job"]["stock"]]
    run([folder], "2" + "".join(f"e\t\t\t\x15{count}\r{DOWN}" for count in counts) + "sq")
    saved = check(folder)
    assert len(placements(saved)) == sum(part["quantity"] for part in saved["job"]["parts"])
    assert len(saved["layout"]) == sum(counts)


def check_pins_survive(arguments, pin_keys, slow_keys, interrupt):
    """Pins panels, types the slow keys, and interrupts the program before it's through with them."""
    keyboard, program = start(arguments)
    try:
        wait_for(keyboard, "Attempts")
        os.write(keyboard, f"{pin_keys}?".encode())
        wait_for(keyboard, "closes")
        os.write(keyboard, f"?{slow_keys}".encode())
        time.sleep(0.1)
        interrupt(keyboard, program)
        program.wait(120)
    finally:
        program.kill()

    with open(f"{arguments[0]}/unsaved.json") as file:
        assert sum(placement["is_pinned"] for placement in placements(json.load(file))) == pin_keys.count("p")
