#!/usr/bin/env python3
"""A score that came through a named pipe can't be read again, so it's printed at the end."""
import os
from pathlib import Path
from terminals import Run, run_checks


def editing(keys, melody):
    os.mkfifo("pipe")
    run = Run("pipe", expected=b"")  # It shows nothing until it has read the pipe.
    Path("pipe").write_text("strokes: 2 leap: 3 melody: 1 2 polos: 1 . sangsih: . 2 pinned:")
    run.press(b"", b"Melody")
    run.press(keys, b"")
    run.watch(1)  # Long enough for a save, or for a check of the file.
    assert run.quit(20) == 1 and b"melody:\r\n  " + melody in run.output


def writing_a_sheet():
    editing(b"w", b"1 2")
    assert os.path.exists("kotekan-sheet.txt")


run_checks(60, lambda: editing(b"7", b"7 2"), lambda: editing(b"", b"1 2"), writing_a_sheet)
