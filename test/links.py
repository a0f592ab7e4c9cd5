#!/usr/bin/env python3
"""Opens, changes and prints a plan that's behind a link, which only the built program can show."""
import json
import os
import pty
import subprocess

corners = [{"x": x, "y": y} for x, y in [(0, 0), (400, 0), (400, 300), (0, 300)]]
room = {"outline": {"corners": corners}, "doors": []}
plan = {"unit": "centimeters", "walker": 60, "room": room, "pieces": [], "layout": [], "saved": []}
program = os.environ["PROGRAM"]


def press(name, keys):
    keyboard, terminal = pty.openpty()
    child = subprocess.Popen([program, name], cwd="home", stdin=terminal, stdout=terminal)
    os.close(terminal)
    try:
        os.read(keyboard, 4096)
        os.write(keyboard, keys)
        while os.read(keyboard, 4096):
            pass
    except OSError:
        pass  # This is how a terminal says that the program has closed it.
    assert child.wait(timeout=30) == 0, name


os.mkdir("home")
os.mkdir("disk")
os.symlink("../disk", "home/synced")

for name in ["synced/room.json"]:
    with open("disk/room.json", "w") as file:
        json.dump(plan, file)

    press(name, b"+pq")
    with open("disk/room.json") as file:
        assert json.load(file)["walker"] == 65, name
    printout = f"home/{os.path.basename(name)}.txt"
    with open(printout, "rb") as file:
        assert file.read() == subprocess.check_output([program, name, "--print"], cwd="home"), name
    os.remove(printout)
