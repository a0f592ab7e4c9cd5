#!/usr/bin/env python3
"""Saves an arrangement, and leaves the built program while it's comparing or printing."""
from helpers import Terminal, door, piece, plan, read_plan, rectangle, write_plan

sofas = [piece(f"Sofa {i}", 240, 90, at=(360 * (i % 2), 100 * (i // 2)), height=70) for i in range(6)]
tries = [f"Try {i}" for i in range(20)]
slow_plan = plan(rectangle(600, 500), [door(wall=2, offset=260)], sofas, saved=tries)

for key in [b"c", b"p"]:
    for leave in [Terminal.close, Terminal.terminate]:
        write_plan("room.json", slow_plan)
        with Terminal("room.json") as terminal:
            terminal.press(b"sBest\r", until=b'Saved as "Best"')
            terminal.press(key, until=b"Working")
            leave(terminal)
        assert read_plan("room.json")["saved"][-1]["name"] == "Best", (key, leave)

# A plan that can't be saved is handed back at a signal, even during a wait.
write_plan("room.json", slow_plan)
with Terminal("room.json") as terminal:
    with open("room.json", "w") as file:
        file.write("milk")
    terminal.press(b"sBest\rc", until=b"Working")
    assert b'"name": "Best"' in terminal.terminate()
with open("room.json") as file:
    assert file.read() == "milk"
