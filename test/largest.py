#!/usr/bin/env python3
"""Prints the largest room that's allowed, with long slanted walls and 100 pieces in it."""
from helpers import door, piece, plan, printout

corners = [(0, 0), (10000, 0), (10000, 9000), (5000, 10000), (0, 9000)]
pieces = []

# Each desk faces a crate, across a gap of 35 to 84 cm.
for pair in range(50):
    x, y = 500 + pair % 10 * 900, 500 + pair // 10 * 1700
    pieces.append(piece(f"Desk {pair}", 200, 100, at=(x + 100, y)))
    pieces.append(piece(f"Crate {pair}", 400, 100, at=(x, y + 135 + pair)))

printed = printout(plan(corners, [door(wall=0, offset=100, width=90)], pieces))
found = [line for line in printed.splitlines() if "cut off:" in line]
expected = [f"Desk {n} is cut off: only {35 + n} cm between Desk {n} and Crate {n}." for n in range(25)]
assert found == expected, found
