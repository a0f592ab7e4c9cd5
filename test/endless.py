#!/usr/bin/env python3
"""Gives the built program things that never end, in place of a plan."""
import json
import os
import subprocess

from helpers import Terminal, plan, program, rectangle, write_plan

empty_room = plan(rectangle(400, 300))


# The time limit is short, since a program that does read on takes memory quickly.
def is_refused(*args):
    outcome = subprocess.run([program, *args], capture_output=True, timeout=5)
    return outcome.returncode == 1 and b"can't read the plan" in outcome.stderr


# A pipe is given up on long before a gigabyte, even if all of that could be the start of a plan.
command = [program, "/dev/stdin", "--print"]
child = subprocess.Popen(command, stdin=subprocess.PIPE, stderr=subprocess.PIPE, bufsize=0)
try:
    for _ in range(1000):
        child.stdin.write(b" " * 1_000_000)
    child.kill()
    assert False, "it read a gigabyte from a pipe"
except BrokenPipeError:
    assert child.wait(timeout=30) == 1 and b"can't read the plan" in child.stderr.read()

os.symlink("/dev/zero", "link.json")
for name in ["/dev/zero", "/dev/urandom", "link.json"]:
    assert is_refused(name) and is_refused(name, "--print"), name

# A pipe that ends is read, and so is an ordinary file of any size.
printed = subprocess.check_output(command, input=json.dumps(empty_room).encode(), timeout=30)
with open("padded.json", "w") as file:
    file.write(json.dumps(empty_room) + " " * 70_000_000)
assert subprocess.check_output([program, "padded.json", "--print"], timeout=30) == printed

# The plan and its printout are also read before they're saved, and may be devices by then.
write_plan("room.json", empty_room)
with Terminal("room.json") as terminal:
    os.symlink("/dev/zero", "room.json.txt")
    terminal.press(b"p", until=b"printout:")
    os.replace("link.json", "room.json")
    terminal.wait_for(b"saved:")
