"""Runs the built program, $PROGRAM, on a bay."""
import os
import subprocess
import time

DEFAULT_SECONDS = 10
GRACE_SECONDS = 5


def run(bay, seconds=None):
    """With no `seconds`, there's no --time. Any run fails if it overruns or gives up early."""
    command = [os.environ["PROGRAM"]] + (["--time", f"{seconds}s"] if seconds else [])
    limit, text = seconds or DEFAULT_SECONDS, bay.text()
    started = time.monotonic()
    result = subprocess.run(
        command, input=text, text=True, capture_output=True, timeout=limit + GRACE_SECONDS
    )
    if result.stdout.startswith(("Best plan found in time", "Out of time")):
        assert time.monotonic() - started >= limit, "it gave up before its time limit"
    return result


def sheet_for(bay, seconds=None, verdict=""):
    """The bay has to get a plan, and what's printed has to start with `verdict`."""
    result = run(bay, seconds)
    assert result.returncode == 0, result.stdout[:200] + result.stderr
    assert result.stdout.startswith(verdict), result.stdout[:200]
    return result.stdout
