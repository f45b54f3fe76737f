"""What the Python scripts here and in slow/ share. With no #! line, it isn't run as a test."""
import contextlib
import json
import os
import pathlib
import subprocess
import time

PROGRAM = os.path.abspath(os.environ.get("PROGRAM", "tmp/main"))
HERE = pathlib.Path(".")

# A net that rejects any change in foE or foF2.
STEADY_NET = {"max_rate_khz_per_minute": 0, "channels": [{"khz": 3815}, {"khz": 5357}]}


def set_up(config, top=HERE):
    """Writes the config in `top`, and returns an empty drop folder beside it."""
    (top / "net.json").write_text(json.dumps(config))
    drop = top / "drop"
    drop.mkdir()
    return drop


class Replanner:
    """A run of the built program, which can still be asked for its log once it has ended."""

    def __init__(self, top):
        self.log_path = top / "log"
        options = ["--config", "net.json", "--drop", "drop", "--plan-folder", ".", "--plan", "plan.txt"]
        with self.log_path.open("w") as log:
            self.process = subprocess.Popen([PROGRAM, *options], cwd=top, stderr=log)

    def log(self):
        return self.log_path.read_text()

    def wait_until(self, is_done, seconds=60):
        """Fails if the program ends or the time runs out first."""
        deadline = time.monotonic() + seconds
        while not is_done():
            assert self.process.poll() is None, f"it has ended: {self.log()[-500:]}"
            assert time.monotonic() < deadline, f"it took too long: {self.log()[-500:]}"
            time.sleep(0.05)


@contextlib.contextmanager
def running(top=HERE):
    """Runs the program on what `set_up` made, and then checks that it stops cleanly."""
    program = Replanner(top)
    try:
        yield program
    finally:
        program.process.terminate()
    assert program.process.wait() == 0
