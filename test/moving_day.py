#!/usr/bin/env python3
"""Prints moving day for a hard 6 x 5 m room with 15 pieces, and for the largest room there is."""
from helpers import door, marked, moving_list, names, piece, plan, printout, rectangle


def listed(corners, way_in, pieces, **more):
    return moving_list(printout(plan(corners, [way_in], pieces, **more)))


# Seven boards plug the passage, and are first in the list. So each of the eight panels is searched
# for all over the room, in every posture, seven times in vain.
corners = [(0, 0), (600, 0), (600, 450), (180, 450), (180, 500), (100, 500), (100, 450), (0, 450)]
way_in = door(wall=4, offset=0)
boards = [piece(f"Board {i}", 78, 5, at=(101, 494 - 6 * i), height=40) for i in range(7)]
panels = [piece(f"Panel {i}", 280, 5, at=(300 * (i % 2), 5 * (i // 2)), height=80) for i in range(8)]
expected = [f"{n}. {name}, upright" for n, name in enumerate(names(panels + boards[::-1]), 1)]
found = listed(corners, way_in, boards + panels)
assert found == expected + ["Nothing is stuck."], found

# With every piece marked, all of that is done twice. With just the boards, they have to wait.
found = listed(corners, way_in, marked(boards + panels))
assert found == expected + ["Nothing is stuck."], found
found = listed(corners, way_in, marked(boards) + panels)
assert found[:15] == expected and found[-1] == "Nothing is stuck.", found
assert "Panel 6 and Panel 7 are brought in early" in " ".join(found), found

# Bookcases that have to be rolled take the place of the panels.
cases = [
    piece(f"Bookcase {i}", 120, 30, at=(300 * (i % 2), 30 * (i // 2)), height=210) for i in range(8)
]
found = listed(corners, door(wall=4, offset=0, height=200), boards + cases, ceiling=240)
rolled = [f"{n}. {name}, on end, then on its back" for n, name in enumerate(names(cases), 1)]
assert found == rolled + expected[8:] + ["Nothing is stuck."], found

sofas = [
    piece(f"Sofa {i}", 200, 90, at=(900 * (i % 10), 900 * (i // 10)), height=70) for i in range(100)
]
found = listed(rectangle(10000, 10000), door(wall=2, offset=0), sofas)
assert found == ["This arrangement is too large, so it was not checked."], found
