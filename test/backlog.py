#!/usr/bin/env python3
"""Starts the built program on a backlog of soundings, and checks every verdict and the plan.

The backlog is a month long, or as many days as the first argument says.
"""
import datetime
import math
import pathlib
import random
import statistics
import sys
import time

import harness

RATE = 60
CHANNELS = [1995, 3815, 3965, 5357, 7195, 7268, 10200, 14265]
SCHEDULE = {1: 3815, 5: 4450, 11: 7195, 12: 14265}  # each row's published channel

days = int(sys.argv[1]) if len(sys.argv) > 1 else 30
rng = random.Random(1)
config = {"max_rate_khz_per_minute": RATE, "history_days": 14, "channels": [{"khz": khz} for khz in CHANNELS]}
config["channels"] += [
    {"khz": khz, "from_hour": row, "to_hour": row + 1, "scheduled": True} for row, khz in SCHEDULE.items()
]
drop = harness.set_up(config)

expected = {"accepted": set(), "rejected": set()}
last = None
lows = {}
for minute in range(0, days * 24 * 60, 15):
    daylight = math.cos(minute / 1440 * 2 * math.pi)  # It ends by day, so the night's limits are lower.
    fo_e = round(2000 + 1400 * daylight) if daylight > -0.5 else None
    fo_f2 = round(5500 + 2500 * daylight) + rng.randint(-400, 400)
    if minute > 0 and rng.random() < 0.05:
        fo_f2 *= 2  # a scaling error
    muf = fo_f2 * 3 // 2
    if rng.random() < 0.05:
        muf = rng.choice([muf * 10, muf // 10])  # a slipped decimal point
    if fo_e and rng.random() < 0.05:
        fo_e *= 10

    # The names say nothing about the order.
    name = f"{rng.getrandbits(64):016x}.sounding"
    taken = datetime.datetime(2020, 1, 1) + datetime.timedelta(minutes=minute)
    e_text = fo_e / 1000 if fo_e else rng.choice(["none", "999.9"])
    (drop / name).write_text(
        f"time {taken.isoformat()}Z\nfoE {e_text}\nfoF2 {fo_f2 / 1000}\nMUF {muf / 1000}\n"
    )

    e_moved = abs(fo_e - last[1]) if last and last[1] and fo_e else 0
    is_too_fast = last and max(e_moved, abs(fo_f2 - last[2])) > RATE * (minute - last[0])
    if is_too_fast or not (fo_e or 0) <= fo_f2 <= muf <= 5 * fo_f2:
        expected["rejected"].add(name)
    else:
        expected["accepted"].add(name)
        last = (minute, fo_e, fo_f2, muf)
        lows[minute // 60] = min(muf, lows.get(minute // 60, muf))

began = time.monotonic()
with harness.running() as program:
    program.wait_until(lambda: not any(drop.glob("*.sounding")), seconds=10 * days)

for verdict, names in expected.items():
    assert {path.name for path in drop.glob(f"{verdict}/*/*.sounding")} == names, verdict
assert {path.stem for path in drop.glob("rejected/*/*.reason")} == expected["rejected"]

now, muf = last[0] // 60, last[3]
working = muf * 85 // 100
counted = [[lows[h] for h in range(now - 336, now) if h in lows and h % 24 == row] for row in range(24)]
usual = [statistics.median_low(row_lows) if row_lows else None for row_lows in counted]
own = usual[now % 24]

lines = pathlib.Path("plan.txt").read_text().splitlines()
for row, line in enumerate(lines[8:32]):
    limit = working
    if row != now % 24 and usual[row]:
        expects = usual[row] * muf // own if own and muf < own else usual[row]
        limit = min(expects * 85 // 100, working)
    usable = [str(khz) for khz in reversed(CHANNELS) if khz <= limit] + ["none"]
    words = ["moved"] if row in SCHEDULE else []
    if row in SCHEDULE and SCHEDULE[row] <= working:
        published = str(SCHEDULE[row])
        usable = [published] + [khz for khz in usable if khz != published]
        words = ["scheduled", "doubtful"] if SCHEDULE[row] > limit else ["scheduled"]
    assert line.split()[1:] == [*usable[:2], str(limit), str(len(counted[row])), *words], line

kept = [f"{low / 1000:.3f}" for hour, low in lows.items() if hour >= now - 336]
assert [line.split()[1] for line in lines[34:]] == kept
print({verdict: len(names) for verdict, names in expected.items()}, f"{time.monotonic() - began:.1f} s")
