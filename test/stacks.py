#!/usr/bin/env python3
# Runs the built program, PROGRAM, on a million allocations by 10,000 stacks of 20 frames. It has to
# answer each key within a second, out to a stack's last frame, and stay under 500 MB.
#
# This isn't in Stet, whose scripts can't pass an option to a program that a variable names.
import fcntl
import os
import pty
import random
import re
import select
import struct
import subprocess
import termios
import time

RIGHT, LEFT, REDRAW = "\x1b[C", "\x1b[D", "\x0c"


def write_log():
    rng = random.Random(1)
    stacks = ["".join(f"frame{rng.randrange(300)};" for _ in range(19)) for _ in range(10_000)]
    with open("log", "w") as log:
        for nth in range(1_000_000):
            if nth >= 4:
                log.write(f"{nth / 4} free {nth - 3} main;free\n")
            log.write(f"{nth / 4} alloc {nth + 1} 100 {stacks[nth % len(stacks)]}malloc\n")


def read(seconds):
    """What the program draws next, or nothing if it's quiet for that long."""
    is_ready = select.select([terminal], [], [], seconds)[0]
    return os.read(terminal, 1 << 16) if is_ready else b""


def drain():
    while read(0.05):
        pass


def press(key):
    drain()
    os.write(terminal, key.encode())
    assert read(1), f"it didn't answer {key!r} within a second"


def wait_for(*texts):
    """Has the whole screen drawn again, until that shows all the texts."""
    deadline = time.monotonic() + 60
    while True:
        drain()
        os.write(terminal, REDRAW.encode())
        output = b""
        while more := read(0.2):
            output += more
        plain = re.sub(r"\x1b\[[0-9;?]*[a-zA-Z]", " ", output.decode(errors="replace"))
        words = " ".join(plain.split())
        if all(text in words for text in texts):
            return
        assert time.monotonic() < deadline, f"it didn't show {texts}, but {words}"


write_log()
terminal, its_end = pty.openpty()
fcntl.ioctl(terminal, termios.TIOCSWINSZ, struct.pack("4H", 24, 80, 0, 0))
child = subprocess.Popen(
    [os.environ["PROGRAM"], "--stacks", "log"],
    stdin=its_end,
    stdout=its_end,
    env={**os.environ, "TERM": "xterm-256color"},
    start_new_session=True,
)
try:
    assert read(60), "it drew nothing"
    wait_for("following log", "400 B in 4 blocks after 2d21h", "healthy malloc")
    for key in [RIGHT] * 19:
        press(key)
    wait_for("No unmatched releases left back")
    for key in ["b", "w"] + [LEFT] * 19:
        press(key)
    wait_for("All places, whole run", "healthy malloc")

    os.write(terminal, b"q")
    drain()
    _, status, usage = os.wait4(child.pid, 0)
    assert status == 0, "it didn't end cleanly"
    assert usage.ru_maxrss * 1024 < 500_000_000, f"it took {usage.ru_maxrss} KiB"
finally:
    child.kill()
