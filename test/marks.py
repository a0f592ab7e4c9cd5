#!/usr/bin/env python3
"""Prints a large room with a stuck sofa, with and without marks that are too much to work out."""
from helpers import door, marked, moving_list, names, piece, plan, printout

corners = [(0, 0), (1200, 0), (1200, 600), (100, 600), (100, 1000), (0, 1000)]
benches = [piece(f"Bench {i}", 120, 40, at=(150 + 170 * (i % 6), 110 * (i // 6))) for i in range(30)]
sofa = piece("Sofa", 200, 90, at=(900, 510))
chests = [piece(f"Chest {i}", 70, 45, at=(15, 600 + 48 * i)) for i in range(8)]


# Returns the comparison's count of what's stuck, and the list for moving day.
def outcome(pieces):
    printed = printout(plan(corners, [door(wall=4, offset=10)], pieces), timeout=120)
    figures = next(line for line in printed.splitlines() if line.startswith("(now)"))
    return figures.split()[-1], moving_list(printed)


steps = [f"{n}. {name}, upright" for n, name in enumerate(names(benches + chests), 1)]
stuck = "Sofa is stuck because of the doorway."
ignored = "The marks were too much to work out, so this order ignores them."
found = outcome(benches + [sofa] + chests)
assert found == ("1", steps + [stuck]), found
found = outcome(benches + [sofa] + marked(chests))
assert found == ("1", steps + [ignored, stuck]), found
