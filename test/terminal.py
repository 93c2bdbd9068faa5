"""Runs the built program, PROGRAM, on a terminal of its own, for the scripts beside this.

They aren't in Stet, whose scripts can't pass an option to a program that a variable names.
"""
import fcntl
import os
import pty
import re
import select
import struct
import subprocess
import termios
import time

RIGHT, LEFT, REDRAW = "\x1b[C", "\x1b[D", "\x0c"


class Program:
    def __init__(self, *arguments):
        self.terminal, its_end = pty.openpty()
        fcntl.ioctl(self.terminal, termios.TIOCSWINSZ, struct.pack("4H", 24, 80, 0, 0))
        self.child = subprocess.Popen(
            [os.environ["PROGRAM"], *arguments],
            stdin=its_end,
            stdout=its_end,
            env={**os.environ, "TERM": "xterm-256color"},
            start_new_session=True,
        )

    def __enter__(self):
        return self

    def __exit__(self, *_):
        self.child.kill()

    def read(self, seconds):
        """What the program draws next, or nothing if it's quiet for that long."""
        is_ready = select.select([self.terminal], [], [], seconds)[0]
        return os.read(self.terminal, 1 << 16) if is_ready else b""

    def drain(self):
        while self.read(0.05):
            pass

    def send(self, keys):
        os.write(self.terminal, keys.encode())

    def press(self, key):
        self.drain()
        self.send(key)
        assert self.read(1), f"it didn't answer {key!r} within a second"

    def wait_for(self, *texts):
        """Has the whole screen drawn again, until that shows all the texts."""
        deadline = time.monotonic() + 60
        while True:
            self.drain()
            self.send(REDRAW)
            output = b""
            while more := self.read(0.2):
                output += more
            plain = re.sub(r"\x1b\[[0-9;?]*[a-zA-Z]", " ", output.decode(errors="replace"))
            words = " ".join(plain.split())
            if all(text in words for text in texts):
                return
            assert time.monotonic() < deadline, f"it didn't show {texts}, but {words}"

    def quit(self):
        """Returns the resources that it used."""
        self.send("q")
        self.drain()
        _, status, usage = os.wait4(self.child.pid, 0)
        assert status == 0, "it didn't end cleanly"
        return usage
