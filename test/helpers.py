"""Builds plans, and runs the built program on them, for the other scripts."""
import fcntl
import json
import os
import pty
import select
import signal
import struct
import subprocess
import termios
import time

program = os.path.abspath(os.environ["PROGRAM"])


def rectangle(width, length):
    return [(0, 0), (width, 0), (width, length), (0, length)]


# Walls are counted from 0, as they are in the file.
def door(wall, offset, width=80, **more):
    return {"name": "Door", "wall": wall, "offset": offset, "width": width, "swing": "left", **more}


# A piece, and the place of its top left corner.
def piece(name, width, depth, at, **more):
    return {"name": name, "width": width, "depth": depth, **more}, at


# Each name in `saved` is an arrangement with the pieces where they are now.
def plan(corners, doors=(), pieces=(), saved=(), **more):
    layout = [{"corner": {"x": x, "y": y}} for _, (x, y) in pieces]
    return {
        "unit": "centimeters",
        "walker": 60,
        "room": {"outline": {"corners": [{"x": x, "y": y} for x, y in corners]}, "doors": doors},
        "pieces": [fields for fields, _ in pieces],
        "layout": layout,
        "saved": [{"name": name, "layout": layout} for name in saved],
        **more,
    }


def marked(pieces):
    return [({**fields, "goes_first": True}, at) for fields, at in pieces]


def names(pieces):
    return [fields["name"] for fields, _ in pieces]


def write_plan(path, contents):
    with open(path, "w") as file:
        json.dump(contents, file)


def read_plan(path):
    with open(path) as file:
        return json.load(file)


def printout(contents, timeout=60):
    write_plan("room.json", contents)
    command = [program, "room.json", "--print"]
    return subprocess.check_output(command, encoding="utf-8", timeout=timeout)


# The lines of the list on a printout that has one arrangement.
def moving_list(printed):
    return printed.split("Moving day\n")[1].splitlines()


class Terminal:
    """Opens a plan on a terminal of 80 by 24, for a `with` block. Closing it hangs up."""

    def __init__(self, path, folder="."):
        self.child, self.keyboard = pty.fork()
        self.exit_code = None
        if self.child == 0:
            fcntl.ioctl(0, termios.TIOCSWINSZ, struct.pack("HHHH", 24, 80, 0, 0))
            os.chdir(folder)
            os.execv(program, ["sofa", path])

    def __enter__(self):
        self.wait_for(b"Person")
        return self

    # No program is left running, even if the script fails.
    def __exit__(self, *_):
        if self.exit_code is None:
            os.kill(self.child, signal.SIGKILL)
            self.close()

    # Returns nothing once the program has ended.
    def read(self, deadline, awaited):
        seconds = max(0, deadline - time.monotonic())
        assert select.select([self.keyboard], [], [], seconds)[0], awaited
        try:
            return os.read(self.keyboard, 4096)
        except OSError:
            return b""  # This is how a terminal says that the program has closed it.

    def wait_for(self, text):
        shown, deadline = b"", time.monotonic() + 10
        while text not in shown:
            more = self.read(deadline, text)
            assert more, text
            shown += more

    def press(self, keys, until=b""):
        os.write(self.keyboard, keys)
        self.wait_for(until)

    # Returns all that's written until the program ends.
    def wait_for_end(self):
        shown, deadline = b"", time.monotonic() + 30
        while more := self.read(deadline, "the end"):
            shown += more
        self.close()
        return shown

    def terminate(self):
        os.kill(self.child, signal.SIGTERM)
        return self.wait_for_end()

    def close(self):
        os.close(self.keyboard)
        self.exit_code = os.waitstatus_to_exitcode(os.waitpid(self.child, 0)[1])
