#!/usr/bin/env python3
"""Prints a large room with a stuck sofa, with and without marks that are too much to work out."""
import json
import os
import subprocess

corners = [(0, 0), (1200, 0), (1200, 600), (100, 600), (100, 1000), (0, 1000)]
door = {"name": "Door", "wall": 4, "offset": 10, "width": 80, "swing": "left"}
items = [(f"Bench {i}", 120, 40, 150 + 170 * (i % 6), 110 * (i // 6)) for i in range(30)]
items += [("Sofa", 200, 90, 900, 510)]
items += [(f"Chest {i}", 70, 45, 15, 600 + 48 * i) for i in range(8)]


# Returns the comparison's count of what's stuck, and the list for moving day.
def printed(are_marked):
    plan = {
        "unit": "centimeters",
        "walker": 60,
        "room": {"outline": {"corners": [{"x": x, "y": y} for x, y in corners]}, "doors": [door]},
        "pieces": [
            {"name": n, "width": w, "depth": d, "goes_first": are_marked and "Chest" in n}
            for n, w, d, _, _ in items
        ],
        "layout": [{"corner": {"x": x, "y": y}} for *_, x, y in items],
        "saved": [],
    }
    with open("room.json", "w") as file:
        json.dump(plan, file)
    command = [os.environ["PROGRAM"], "room.json", "--print"]
    text = subprocess.check_output(command, encoding="utf-8", timeout=120)
    figures = next(line for line in text.splitlines() if line.startswith("(now)"))
    return figures.split()[-1], text.split("Moving day\n")[1].splitlines()


names = [name for name, *_ in items if name != "Sofa"]
steps = [f"{n}. {name}, upright" for n, name in enumerate(names, 1)]
stuck = "Sofa is stuck because of the doorway."
ignored = "The marks were too much to work out, so this order ignores them."
found = printed(are_marked=False)
assert found == ("1", steps + [stuck]), found
found = printed(are_marked=True)
assert found == ("1", steps + [ignored, stuck]), found
