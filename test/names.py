#!/usr/bin/env python3
"""Opens, changes and prints a plan by each kind of name, under the built program's own limits."""
import json
import os
import pty
import subprocess

corners = [{"x": x, "y": y} for x, y in [(0, 0), (400, 0), (400, 300), (0, 300)]]
room = {"outline": {"corners": corners}, "doors": []}
plan = {"unit": "centimeters", "walker": 60, "room": room, "pieces": [], "layout": [], "saved": []}
program = os.environ["PROGRAM"]


def press(name, keys):
    keyboard, terminal = pty.openpty()
    child = subprocess.Popen([program, name], cwd="home", stdin=terminal, stdout=terminal)
    os.close(terminal)
    try:
        os.read(keyboard, 4096)
        os.write(keyboard, keys)
        while os.read(keyboard, 4096):
            pass
    except OSError:
        pass  # This is how a terminal says that the program has closed it.
    assert child.wait(timeout=30) == 0, name


os.mkdir("home")
os.mkdir("disk")
os.mkdir("home/plans")
os.symlink("../disk", "home/synced")
os.symlink("../disk/room.json", "home/link.json")

plain = ["room.json", "room", "room.txt", ".room", "my room.json", "plans/room.json"]
elsewhere = ["../disk/room.json", os.path.abspath("disk/room.json"), "synced/room.json", "link.json"]
for name in plain + elsewhere:
    real = os.path.realpath(os.path.join("home", name))
    with open(real, "w") as file:
        json.dump(plan, file)

    press(name, b"+pq")
    with open(real) as file:
        assert json.load(file)["walker"] == 65, name
    printout = f"home/{os.path.basename(name)}.txt"
    with open(printout, "rb") as file:
        assert file.read() == subprocess.check_output([program, name, "--print"], cwd="home"), name
    os.remove(printout)
    os.remove(real)
