#!/usr/bin/env python3
"""Gives the built program things that never end, in place of a plan."""
import json
import os
import pty
import select
import subprocess
import time

corners = [{"x": x, "y": y} for x, y in [(0, 0), (400, 0), (400, 300), (0, 300)]]
room = {"outline": {"corners": corners}, "doors": []}
plan = {"unit": "centimeters", "walker": 60, "room": room, "pieces": [], "layout": [], "saved": []}
program = os.environ["PROGRAM"]


# The time limit is short, since a program that does read on takes memory quickly.
def is_refused(*args):
    outcome = subprocess.run([program, *args], capture_output=True, timeout=5)
    return outcome.returncode == 1 and b"can't read the plan" in outcome.stderr


# A pipe is given up on long before a gigabyte, even if all of that could be the start of a plan.
command = [program, "/dev/stdin", "--print"]
child = subprocess.Popen(command, stdin=subprocess.PIPE, stderr=subprocess.PIPE, bufsize=0)
try:
    for _ in range(1000):
        child.stdin.write(b" " * 1_000_000)
    child.kill()
    assert False, "it read a gigabyte from a pipe"
except BrokenPipeError:
    assert child.wait(timeout=30) == 1 and b"can't read the plan" in child.stderr.read()

os.symlink("/dev/zero", "link.json")
for name in ["/dev/zero", "/dev/urandom", "link.json"]:
    assert is_refused(name) and is_refused(name, "--print"), name

# A pipe that ends is read, and so is an ordinary file of any size.
printed = subprocess.check_output(command, input=json.dumps(plan).encode(), timeout=30)
with open("padded.json", "w") as file:
    file.write(json.dumps(plan) + " " * 70_000_000)
assert subprocess.check_output([program, "padded.json", "--print"], timeout=30) == printed


def wait_for(keyboard, text):
    shown, deadline = b"", time.monotonic() + 10
    while text not in shown:
        assert select.select([keyboard], [], [], max(0, deadline - time.monotonic()))[0], text
        shown += os.read(keyboard, 4096)


# The plan and its printout are also read before they're saved, and may be devices by then.
with open("room.json", "w") as file:
    json.dump(plan, file)
keyboard, terminal = pty.openpty()
child = subprocess.Popen([program, "room.json"], stdin=terminal, stdout=terminal)
try:
    wait_for(keyboard, b"Person")
    os.symlink("/dev/zero", "room.json.txt")
    os.write(keyboard, b"p")
    wait_for(keyboard, b"printout:")
    os.replace("link.json", "room.json")
    wait_for(keyboard, b"saved:")
finally:
    child.kill()
    child.wait()
