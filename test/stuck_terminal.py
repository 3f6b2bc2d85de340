#!/usr/bin/env python3
"""Ends the built program on a terminal that takes no output, which a simulated one always does."""
import os, signal
from terminals import Run, melody_in

signal.alarm(120)
run = Run("no/s.txt")
run.press(b"345", b"Not saved")
run.stop_output()
os.kill(run.child, signal.SIGTERM)
assert run.exit_code() == -signal.SIGTERM and melody_in("kotekan-rescue/1.txt") == "3 4 5"
