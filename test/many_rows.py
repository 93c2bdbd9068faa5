#!/usr/bin/env python3
# Runs the built program, PROGRAM, on three million lines from 50,021 call sites. With a row for
# each of those, catching up may take at most twice as long as with one row for their wrapper.
#
# It goes by the processor's time, which other work on the machine hardly changes.
from terminal import Program


def write_log():
    callers = "main;" + "some::module::function;" * 12
    with open("log", "w") as log:
        for nth in range(2_000_000):
            log.write(f"{nth // 8} alloc {nth + 1:x} 100 {callers}site{nth % 50_021};malloc\n")
            if nth >= 1_000_000:
                log.write(f"{nth // 8} free {nth + 1 - 1_000_000:x} f\n")


def seconds_to_catch_up(*options):
    with Program(*options, "log") as program:
        assert program.read(60), "it drew nothing"
        program.wait_for("following log", "100.0 MB in 1,000,000 blocks", "total 100,000,000")
        usage = program.quit()
        return usage.ru_utime + usage.ru_stime


write_log()
one_row = seconds_to_catch_up("--stacks")
for options in [[], ["--stacks", "--skip", "malloc"]]:
    seconds = seconds_to_catch_up(*options)
    assert seconds <= 2 * one_row, f"{options} took {seconds:.1f} s, and one row {one_row:.1f} s"
