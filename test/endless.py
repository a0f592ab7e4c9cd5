#!/usr/bin/env python3
"""Gives the built program things that never end, in place of a plan."""
import os
import subprocess

program = os.environ["PROGRAM"]


# The time limit is short, since a program that does read on takes memory quickly.
def is_refused(*args):
    outcome = subprocess.run([program, *args], capture_output=True, timeout=5)
    return outcome.returncode == 1 and b"can't read the plan" in outcome.stderr


assert is_refused("/dev/zero")
