#!/usr/bin/env python3
"""Checks --time-limit against a real clock, on seeds whose counts take many seconds."""
import os
import subprocess
import time

for seed in "1", "6":
    command = [os.environ["PROGRAM"], "5x4x4", "-p", "12", "-s", seed, "--time-limit", "1s"]
    started = time.monotonic()
    run = subprocess.run(command, capture_output=True, text=True)
    seconds = time.monotonic() - started
    assert (run.returncode, run.stdout) == (1, ""), run.stderr
    assert run.stderr.endswith("a higher --time-limit\n"), run.stderr
    assert 0.99 < seconds < 2, f"seed {seed} ran for {seconds} s"
