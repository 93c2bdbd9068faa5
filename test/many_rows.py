#!/usr/bin/env python3
# Runs the built program, PROGRAM, on three million lines from 50,021 call sites. With a row for
# each of those, however that table is come to, catching up may take at most twice as long as with
# one row for their wrapper.
#
# It goes by the processor's time, which other work on the machine hardly changes.
import time

from terminal import RIGHT, Program


def write_log():
    callers = "main;" + "some::module::function;" * 12
    with open("log", "w") as log:
        for nth in range(2_000_000):
            log.write(f"{nth // 8} alloc {nth + 1:x} 100 {callers}site{nth % 50_021};malloc\n")
            if nth >= 1_000_000:
                log.write(f"{nth // 8} free {nth + 1 - 1_000_000:x} f\n")


def watch_for(program, word, seconds):
    """Waits for a word to be drawn, while the screen may never be still."""
    output, deadline = b"", time.monotonic() + seconds
    while word.encode() not in output:
        assert time.monotonic() < deadline, f"it didn't draw {word} within {seconds} s"
        output += program.read(0.1)


def seconds_to_catch_up(options, first_row, keys=""):
    with Program(*options, "log") as program:
        watch_for(program, first_row, 60)

        # Keys have to work meanwhile.
        program.send(keys + "?")
        watch_for(program, "tapering", 3)
        program.send("?")

        program.wait_for("following log", "100.0 MB in 1,000,000 blocks", "total 100,000,000")
        usage = program.quit()
        return usage.ru_utime + usage.ru_stime


write_log()
one_row = seconds_to_catch_up(["--stacks"], "malloc")
for way in [
    (["--stacks"], "malloc", RIGHT),
    (["--stacks", "--skip", "malloc"], "site"),
    ([], "main"),
]:
    seconds = seconds_to_catch_up(*way)
    assert seconds <= 2 * one_row, f"{way} took {seconds:.1f} s, and one row {one_row:.1f} s"
