#!/usr/bin/env python3
"""Prints the largest room that's allowed, with long slanted walls and 100 pieces in it."""
import json
import os
import subprocess

corners = [(0, 0), (10000, 0), (10000, 9000), (5000, 10000), (0, 9000)]
door = {"name": "Door", "wall": 0, "offset": 100, "width": 90, "swing": "left"}
pieces, layout = [], []

# Each desk faces a crate, across a gap of 35 to 84 cm.
for pair in range(50):
    x, y = 500 + pair % 10 * 900, 500 + pair // 10 * 1700
    pieces.append({"name": f"Desk {pair}", "width": 200, "depth": 100})
    layout.append({"corner": {"x": x + 100, "y": y}})
    pieces.append({"name": f"Crate {pair}", "width": 400, "depth": 100})
    layout.append({"corner": {"x": x, "y": y + 135 + pair}})

plan = {
    "unit": "centimeters",
    "walker": 60,
    "room": {"outline": {"corners": [{"x": x, "y": y} for x, y in corners]}, "doors": [door]},
    "pieces": pieces,
    "layout": layout,
    "saved": [],
}
with open("hall.json", "w") as file:
    json.dump(plan, file)

command = [os.environ["PROGRAM"], "hall.json", "--print"]
printed = subprocess.check_output(command, encoding="utf-8", timeout=60)
found = [line for line in printed.splitlines() if "cut off:" in line]
expected = [f"Desk {n} is cut off: only {35 + n} cm between Desk {n} and Crate {n}." for n in range(25)]
assert found == expected, found
