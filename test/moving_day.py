#!/usr/bin/env python3
"""Prints moving day for a hard 6 x 5 m room with 15 pieces, and for the largest room there is."""
import json
import os
import subprocess


def moving_list(corners, door, items, marked=(), ceiling=None):
    plan = {
        "unit": "centimeters",
        "walker": 60,
        "room": {"outline": {"corners": [{"x": x, "y": y} for x, y in corners]}, "doors": [door]},
        "pieces": [{"name": n, "width": w, "depth": d, "height": h} for n, w, d, h, _, _ in items],
        "layout": [{"corner": {"x": x, "y": y}} for *_, x, y in items],
        "saved": [],
        "ceiling": ceiling,
    }
    for piece in plan["pieces"]:
        piece["goes_first"] = any(item[0] == piece["name"] for item in marked)
    with open("room.json", "w") as file:
        json.dump(plan, file)
    command = [os.environ["PROGRAM"], "room.json", "--print"]
    printed = subprocess.check_output(command, encoding="utf-8", timeout=60)
    return printed.split("Moving day\n")[1].splitlines()


# Seven boards plug the passage, and are first in the list. So each of the eight panels is searched
# for all over the room, in every posture, seven times in vain.
corners = [(0, 0), (600, 0), (600, 450), (180, 450), (180, 500), (100, 500), (100, 450), (0, 450)]
door = {"name": "Door", "wall": 4, "offset": 0, "width": 80, "swing": "left"}
boards = [(f"Board {i}", 78, 5, 40, 101, 494 - 6 * i) for i in range(7)]
panels = [(f"Panel {i}", 280, 5, 80, 300 * (i % 2), 5 * (i // 2)) for i in range(8)]
expected = [f"{n}. {item[0]}, upright" for n, item in enumerate(panels + boards[::-1], 1)]
found = moving_list(corners, door, boards + panels)
assert found == expected + ["Nothing is stuck."], found

# With every piece marked, all of that is done twice. With just the boards, they have to wait.
found = moving_list(corners, door, boards + panels, marked=boards + panels)
assert found == expected + ["Nothing is stuck."], found
found = moving_list(corners, door, boards + panels, marked=boards)
assert found[:15] == expected and found[-1] == "Nothing is stuck.", found
assert "Panel 6 and Panel 7 are brought in early" in " ".join(found), found

# Bookcases that have to be rolled take the place of the panels.
cases = [(f"Bookcase {i}", 120, 30, 210, 300 * (i % 2), 30 * (i // 2)) for i in range(8)]
found = moving_list(corners, {**door, "height": 200}, boards + cases, ceiling=240)
rolled = [f"{n}. {item[0]}, on end, then on its back" for n, item in enumerate(cases, 1)]
assert found == rolled + expected[8:] + ["Nothing is stuck."], found

corners = [(0, 0), (10000, 0), (10000, 10000), (0, 10000)]
sofas = [(f"Sofa {i}", 200, 90, 70, 900 * (i % 10), 900 * (i // 10)) for i in range(100)]
found = moving_list(corners, {**door, "wall": 2}, sofas)
assert found == ["This arrangement is too large, so it was not checked."], found
