#!/usr/bin/env python3
"""Sends good soundings to the built program quickly, oldest first, as a sounder that catches up does.

The folder also has many pictures, so that soundings arrive while it's being listed. All of them have
to be accepted.
"""
import datetime
import time

import harness

COUNT = 300

drop = harness.set_up(harness.STEADY_NET)
for number in range(10_000):
    (drop / f"{number}.png").touch()

with harness.running() as program:
    program.wait_until(lambda: "watching" in program.log())
    for number in range(COUNT):
        taken = datetime.datetime(2020, 1, 1) + datetime.timedelta(minutes=15 * number)
        text = f"time {taken.isoformat()}Z\nfoE 3\nfoF2 6\nMUF 9\n"
        (drop / f"{number}.sounding").write_text(text)

        # Each burst wakes the program, and is still arriving while it lists the folder.
        time.sleep(0.2 if number % 20 == 19 else 0.0005)

    program.wait_until(lambda: len(list(drop.glob("*/*/*.sounding"))) == COUNT)

late = sorted(path.name for path in drop.glob("rejected/*/*.sounding"))
assert not late, f"{len(late)} good soundings were rejected: {late}"
