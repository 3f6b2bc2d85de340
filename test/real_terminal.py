#!/usr/bin/env python3
"""What a simulated terminal can't show: the built program on a real one, which may be closed."""
import os, resource, signal
from pathlib import Path
from terminals import Run, melody_in, new_folder, run_checks, wait_until


def closing_the_terminal():
    run = Run("s.txt")
    run.press(b"1234", b"")
    wait_until(lambda: os.path.exists("s.txt") and melody_in("s.txt") == "1 2 3 4")
    Path("s.txt").write_text("my list")
    run.press(b"5678", b"Not saved")
    os.close(run.terminal)
    assert run.exit_code() == -signal.SIGHUP and Path("s.txt").read_text() == "my list"
    assert melody_in("kotekan-rescue/1.txt") == "1 2 3 4 5 6 7 8"


def closing_several_together():
    runs = {key: Run("missing/s.txt") for key in "12345678"}
    for key, run in runs.items():
        run.press(key.encode(), b"Not saved")
    for run in runs.values():
        os.close(run.terminal)
    assert all(run.exit_code() == -signal.SIGHUP for run in runs.values())
    assert sorted(melody_in(copy) for copy in Path("kotekan-rescue").iterdir()) == list(runs)


def a_linked_rescue_folder():
    elsewhere = new_folder()
    os.symlink(elsewhere, "kotekan-rescue")
    run = Run("missing/s.txt")
    run.press(b"345", b"Not saved")
    run.press(b"q", b"a rescue copy in kotekan-rescue/1.txt")
    assert run.exit_code() == 1 and melody_in(f"{elsewhere}/1.txt") == "3 4 5"


def a_sheet_of_a_score_elsewhere():
    run = Run(new_folder() + "/s.txt")
    os.mkfifo("kotekan-sheet.txt")
    run.press(b"345w", b"Move it first")
    os.remove("kotekan-sheet.txt")
    run.press(b"6w", b"practice")
    run.press(b"q", b"")
    assert run.exit_code() == 0 and os.listdir() == ["kotekan-sheet.txt"]
    assert b" Melody     3   4   5   6 " in Path("kotekan-sheet.txt").read_bytes()


def a_score_that_links_to_the_sheet():
    os.symlink("kotekan-sheet.txt", "s.txt")
    run = Run("s.txt")
    run.press(b"345w", b"own file")
    run.press(b"q", b"")
    assert run.exit_code() == 0 and melody_in("s.txt") == "3 4 5"


def every_signal():
    names = "TERM INT HUP QUIT USR1 USR2 ALRM VTALRM PROF XCPU IO PWR".split()
    numbers = [signal.Signals["SIG" + name] for name in names]
    numbers += range(signal.SIGRTMIN, signal.SIGRTMAX + 1)
    runs = [Run("missing/s.txt") for _ in numbers]
    for run in runs:
        run.press(b"345", b"")
    for count, (run, number) in enumerate(zip(runs, numbers), 1):
        run.press(b"", b"Not saved")
        os.kill(run.child, number)
        run.press(b"", b"a rescue copy in kotekan-rescue/%d.txt" % count)
        found = (run.exit_code(), melody_in(f"kotekan-rescue/{count}.txt"))
        exit_code = 152 if number == signal.SIGXCPU else -number
        assert found == (exit_code, "3 4 5"), f"signal {number} gave {found}"


resource.setrlimit(resource.RLIMIT_CORE, (0, 0))
run_checks(
    120,
    closing_the_terminal,
    closing_several_together,
    a_linked_rescue_folder,
    a_sheet_of_a_score_elsewhere,
    a_score_that_links_to_the_sheet,
    every_signal,
)
