#!/usr/bin/env python3
# Runs the built program, PROGRAM, on a million allocations by 10,000 stacks of 20 frames. It has to
# answer each key within a second, out to a stack's last frame, and stay under 500 MB.
import random

from terminal import LEFT, RIGHT, Program


def write_log():
    rng = random.Random(1)
    stacks = ["".join(f"frame{rng.randrange(300)};" for _ in range(19)) for _ in range(10_000)]
    with open("log", "w") as log:
        for nth in range(1_000_000):
            if nth >= 4:
                log.write(f"{nth / 4} free {nth - 3} main;free\n")
            log.write(f"{nth / 4} alloc {nth + 1} 100 {stacks[nth % len(stacks)]}malloc\n")


write_log()
with Program("--stacks", "log") as program:
    assert program.read(60), "it drew nothing"
    program.wait_for("following log", "400 B in 4 blocks after 2d21h", "healthy malloc")
    for key in [RIGHT] * 19:
        program.press(key)
    program.wait_for("No unmatched releases left back")
    for key in ["b", "w"] + [LEFT] * 19:
        program.press(key)
    program.wait_for("All places, whole run", "healthy malloc")

    usage = program.quit()
    assert usage.ru_maxrss * 1024 < 500_000_000, f"it took {usage.ru_maxrss} KiB"
