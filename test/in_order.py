#!/usr/bin/env python3
"""Sends good soundings to the built program quickly, oldest first, as a sounder that catches up does.

The folder also has many pictures, so that soundings arrive while it's being listed. All of them have
to be accepted.
"""
import datetime
import json
import os
import pathlib
import subprocess
import time

COUNT = 300

drop = pathlib.Path("drop")
drop.mkdir()
for number in range(10_000):
    (drop / f"{number}.png").touch()
config = {"max_rate_khz_per_minute": 0, "channels": [{"khz": 3815}, {"khz": 5357}]}
pathlib.Path("net.json").write_text(json.dumps(config))
log = pathlib.Path("log")


def wait_until(is_done):
    deadline = time.monotonic() + 60
    while not is_done():
        assert program.poll() is None and time.monotonic() < deadline, log.read_text()[-500:]
        time.sleep(0.05)


with log.open("w") as output:
    options = ["--config", "net.json", "--drop", "drop", "--plan-folder", ".", "--plan", "plan.txt"]
    program = subprocess.Popen([os.environ["PROGRAM"], *options], stderr=output)
try:
    wait_until(lambda: "watching" in log.read_text())
    for number in range(COUNT):
        taken = datetime.datetime(2020, 1, 1) + datetime.timedelta(minutes=15 * number)
        text = f"time {taken.isoformat()}Z\nfoE 3\nfoF2 6\nMUF 9\n"
        (drop / f"{number}.sounding").write_text(text)

        # Each burst wakes the program, and is still arriving while it lists the folder.
        time.sleep(0.2 if number % 20 == 19 else 0.0005)

    wait_until(lambda: len(list(drop.glob("*/*/*.sounding"))) == COUNT)
finally:
    program.terminate()
assert program.wait() == 0

late = sorted(path.name for path in drop.glob("rejected/*/*.sounding"))
assert not late, f"{len(late)} good soundings were rejected: {late}"
