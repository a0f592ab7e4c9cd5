#!/usr/bin/env python3
"""Opens, changes and prints a plan by each kind of name, under the built program's own limits."""
import os
import subprocess

from helpers import Terminal, plan, program, read_plan, rectangle, write_plan

os.mkdir("home")
os.mkdir("disk")
os.mkdir("home/plans")
os.symlink("../disk", "home/synced")
os.symlink("../disk/room.json", "home/link.json")

plain = ["room.json", "room", "room.txt", ".room", "my room.json", "plans/room.json"]
elsewhere = ["../disk/room.json", os.path.abspath("disk/room.json"), "synced/room.json", "link.json"]
for name in plain + elsewhere:
    real = os.path.realpath(os.path.join("home", name))
    write_plan(real, plan(rectangle(400, 300)))
    with Terminal(name, folder="home") as terminal:
        terminal.press(b"+pq")
        terminal.wait_for_end()
    assert terminal.exit_code == 0 and read_plan(real)["walker"] == 65, name

    printout = f"home/{os.path.basename(name)}.txt"
    with open(printout, "rb") as file:
        assert file.read() == subprocess.check_output([program, name, "--print"], cwd="home"), name
    os.remove(printout)
    os.remove(real)
