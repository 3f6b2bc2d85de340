#!/usr/bin/env python3
"""A score that came through a named pipe can't be read again, so it's printed at the end."""
import os, subprocess
from pathlib import Path
from terminals import Run, melody_in, run_checks


def editing(keys, melody):
    os.mkfifo("pipe")
    run = Run("pipe", expected=b"")  # It shows nothing until it has read the pipe.
    Path("pipe").write_text("strokes: 2 leap: 3 melody: 1 2 polos: 1 . sangsih: . 2 pinned:")
    run.press(b"", b"Melody")
    run.press(keys, b"")
    run.watch(1)  # Long enough for a save, or for a check of the file.
    assert run.quit(20) == 1 and b"melody:\r\n  " + melody in run.output


def writing_a_sheet():
    editing(b"w", b"1 2")
    assert os.path.exists("kotekan-sheet.txt")


def having_no_terminal():
    os.mkfifo("pipe")
    program = subprocess.Popen(
        [os.environ["PROGRAM"], "pipe"],
        stdin=subprocess.DEVNULL,
        stdout=subprocess.PIPE,
        stderr=subprocess.PIPE,
        start_new_session=True,
    )
    Path("pipe").write_text("strokes: 2 leap: 3 melody: 1 2 pinned: polos: 1 . sangsih: . 2")
    printed, errors = program.communicate(timeout=20)
    copy = Path("kotekan-rescue/1.txt")
    assert program.returncode == 1 and melody_in(copy) == "1 2" and printed == copy.read_bytes()
    assert printed.endswith(b"polos:\n  1 .\n\nsangsih:\n  . 2\n")
    assert b"can't use the terminal" in errors and b"kotekan-rescue/1.txt" in errors


run_checks(
    60,
    lambda: editing(b"7", b"7 2"),
    lambda: editing(b"", b"1 2"),
    writing_a_sheet,
    having_no_terminal,
)
