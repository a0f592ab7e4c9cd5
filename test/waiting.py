#!/usr/bin/env python3
"""Saves an arrangement, and leaves the built program while it's comparing or printing."""
import fcntl
import json
import os
import pty
import select
import signal
import struct
import termios
import time

corners = [{"x": x, "y": y} for x, y in [(0, 0), (600, 0), (600, 500), (0, 500)]]
door = {"name": "Door", "wall": 2, "offset": 260, "width": 80, "swing": "left"}
layout = [{"corner": {"x": 360 * (i % 2), "y": 100 * (i // 2)}} for i in range(6)]
plan = {
    "unit": "centimeters",
    "walker": 60,
    "room": {"outline": {"corners": corners}, "doors": [door]},
    "pieces": [{"name": f"Sofa {i}", "width": 240, "depth": 90, "height": 70} for i in range(6)],
    "layout": layout,
    "saved": [{"name": f"Try {i}", "layout": layout} for i in range(20)],
}


def press(keyboard, keys, text):
    os.write(keyboard, keys)
    shown, deadline = b"", time.monotonic() + 10
    while text not in shown:
        assert select.select([keyboard], [], [], max(0, deadline - time.monotonic()))[0], text
        shown += os.read(keyboard, 4096)


def start():
    with open("room.json", "w") as file:
        json.dump(plan, file)
    child, keyboard = pty.fork()
    if child == 0:
        fcntl.ioctl(0, termios.TIOCSWINSZ, struct.pack("HHHH", 24, 80, 0, 0))
        os.execv(os.environ["PROGRAM"], ["sofa", "room.json"])
    press(keyboard, b"", b"Person")
    return child, keyboard


# Returns all that's written until the program ends.
def terminate(child, keyboard):
    os.kill(child, signal.SIGTERM)
    shown = b""
    try:
        while more := os.read(keyboard, 4096):
            shown += more
    except OSError:
        pass  # This is how a terminal says that the program has closed it.
    close(child, keyboard)
    return shown


def close(child, keyboard):
    os.close(keyboard)
    os.waitpid(child, 0)


for key in [b"c", b"p"]:
    for leave in [close, terminate]:
        child, keyboard = start()
        try:
            press(keyboard, b"sBest\r", b'Saved as "Best"')
            press(keyboard, key, b"Working")
        finally:
            leave(child, keyboard)
        with open("room.json") as file:
            assert json.load(file)["saved"][-1]["name"] == "Best", (key, leave)

# A plan that can't be saved is handed back at a signal, even during a wait.
child, keyboard = start()
try:
    with open("room.json", "w") as file:
        file.write("milk")
    press(keyboard, b"sBest\rc", b"Working")
finally:
    assert b'"name": "Best"' in terminate(child, keyboard)
with open("room.json") as file:
    assert file.read() == "milk"
