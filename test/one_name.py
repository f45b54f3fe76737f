#!/usr/bin/env python3
"""Races the built program with a sounder that renames every sounding onto one name.

A sounding that's replaced before the program takes it is gone. But each one that's judged has to be
filed under its verdict, and each one that's filed has to have been judged.
"""
import datetime
import os
import pathlib
import random
import re
import sys
import time

import harness

count = int(sys.argv[1]) if len(sys.argv) > 1 else 3000
rng = random.Random(1)
drop = harness.set_up(harness.STEADY_NET)


def send(number, fo_f2):
    """Returns the sounding's time."""
    taken = datetime.datetime(2020, 1, 1) + datetime.timedelta(minutes=15 * number)
    draft = drop / "latest.part"
    draft.write_text(f"time {taken.isoformat()}Z\nfoE 3\nfoF2 {fo_f2}\nMUF 9\n")
    draft.rename(drop / "latest.sounding")
    return f"{taken.isoformat()}Z"


def is_drained():
    return set(os.listdir(drop)) <= {"accepted", "rejected"}


def values(pattern, label):
    """Returns what each matching file has on the line with this label."""
    return [re.search(rf"{label} (\S+)", path.read_text())[1] for path in drop.glob(pattern)]


with harness.running() as program:
    send(0, "6")
    program.wait_until(is_drained)

    # Every fifth has a scaling error, with a foF2 that no other has.
    for number in range(1, count):
        send(number, f"{(7000 + number) / 1000:.3f}" if number % 5 == 0 else "6")
        time.sleep(rng.uniform(0, 0.004))

    last = send(count, "6")
    program.wait_until(is_drained)

accepted = re.findall(r'info: accepted file="latest.sounding" taken="(\S+)"', program.log())
filed = values("accepted/*/*", "time")
assert sorted(filed) == accepted, {
    "filed but never judged": len(set(filed) - set(accepted)),
    "accepted but never filed": len(set(accepted) - set(filed)),
}
assert set(values("accepted/*/*", "foF2")) == {"6"}
assert accepted[-1] == last and f"time {last}" in pathlib.Path("plan.txt").read_text()

reasons = list(drop.glob("rejected/*/*.reason"))
assert len(list(drop.glob("rejected/*/*"))) == 2 * len(reasons)
assert len(reasons) == program.log().count("warn: rejected")
for reason in reasons:
    khz = re.search(r"foF2 (\S+)", reason.with_suffix("").read_text())[1].replace(".", "")
    assert f"from 6000 to {khz} kHz" in reason.read_text(), reason
print({"sent": count + 1, "accepted": len(accepted), "rejected": len(reasons)})
