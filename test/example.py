#!/usr/bin/env python3
"""Types the keys of README.md's first job, and expects the cut list that it shows."""
import re
from pathlib import Path

from planner import check, run

readme = (Path(__file__).parent.parent / "README.md").read_text(encoding="utf-8")
example = readme.split("## A first job")[1].split("\n## ")[0]
keys = "".join(re.findall(r"^\| `(.*?)` \|", example, re.MULTILINE))
run(["hutch"], keys.replace("⇥", "\t").replace("⏎", "\r"))
check("hutch")
assert Path("hutch/cut-list.txt").read_text(encoding="utf-8") == example.split("```\n")[1]
