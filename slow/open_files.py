#!/usr/bin/env python3
"""Gives the built program files that are never closed, in real time, which takes about 70 seconds.

Run it from the project's top, after `stet build`.
"""
import concurrent.futures
import contextlib
import json
import pathlib
import sys
import tempfile
import time

sys.path.insert(0, "test")
import harness

NET = json.loads(pathlib.Path("example/net.json").read_text())


def sounding(clock, muf):
    return f"time 2026-10-07T{clock}:00Z\nfoE none\nfoF2 3.0\nMUF {muf}\n".encode()


def expect_one_minute(top, count, meanwhile):
    """Calls `meanwhile` about every millisecond until the files are accepted."""
    began = time.monotonic()
    while len(list(top.glob("drop/accepted/*/*"))) < count:
        elapsed = time.monotonic() - began
        assert elapsed < 80, "the files are still waiting"
        assert elapsed > 59 or not (top / "drop/accepted").exists(), "an open file was taken early"
        meanwhile(elapsed)
        time.sleep(0.001)

    row = (top / "plan.txt").read_text().splitlines()[17]
    assert row.split() == ["09-10", "3815", "none", "4250", "0"], row


def growing_file(top):
    with (top / "drop/a.sounding").open("wb", buffering=0) as file, harness.running(top):
        file.write(sounding("09:00", 9.0))
        unsent = [sounding("09:15", 5.0)]

        def write(elapsed):
            file.write(b"h\n")
            if elapsed > 5 and unsent:
                (top / "drop/b.sounding").write_bytes(unsent.pop())

        expect_one_minute(top, 2, write)


def backlog(top):
    with contextlib.ExitStack() as files:
        for clock, muf in [("09:00", 9.0), ("09:15", 9.0), ("09:30", 9.0), ("09:45", 5.0)]:
            file = files.enter_context((top / f"drop/{clock}.sounding").open("wb", buffering=0))
            file.write(sounding(clock, muf))
        with harness.running(top):
            expect_one_minute(top, 4, lambda _: None)


def long_lines(top):
    """A line that crosses a page can be read in part, though it's written at one stroke."""
    for _ in range(20):
        (top / "drop/b.sounding").write_bytes(sounding("09:15", 5.0))
        (top / "drop/a.sounding").write_bytes(sounding("09:00", 9.0))
        with (top / "drop/a.sounding").open("ab", buffering=0) as file, harness.running(top):
            for _ in range(9000):
                file.write(b"h" * 100 + b"\n")
                time.sleep(0.0001)
            assert (top / "drop/b.sounding").exists(), "a later sounding overtook an open one"


def run(case):
    with tempfile.TemporaryDirectory() as folder:
        top = pathlib.Path(folder)
        harness.set_up(NET, top)
        began = time.monotonic()
        case(top)
        return f"{case.__name__}: {time.monotonic() - began:.1f} s"


with concurrent.futures.ThreadPoolExecutor() as pool:
    for outcome in pool.map(run, [long_lines, backlog, growing_file]):
        print(outcome)
