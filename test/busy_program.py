#!/usr/bin/env python3
"""Types faster than the built program can keep up, which only real time can show."""
import os, re, signal, time
from pathlib import Path
from terminals import END, HOME, Run, melody_in, run_checks, wait_until

NOTES = list("34535435") * 512


def open_long_cycle(path):
    run = Run(path)
    run.press(b"34535435" + (HOME + b"v" + END + b"yPv") * 9 + END, b"")
    wait_until(lambda: "╷4093" in run.screen() and "Marked" not in run.screen())
    return run


def pulses_shown(run):
    """After i at the end, the cursor is on pulse 4097, which the title gives with the total."""
    found = re.search(r"Pulse 4097 of (\d+)", run.screen())
    return int(found[1]) if found else len(NOTES)


def rests_in(path):
    signs = melody_in(path).split()
    assert signs[: len(NOTES)] == NOTES and set(signs[len(NOTES) :]) <= {"."}
    return len(signs) - len(NOTES)


def ending_with_keys_waiting(number):
    run = open_long_cycle("no/s.txt")
    run.press(b"i" * 450, b"")
    run.watch(0.5)

    # The title says "Not saved", so count the rests in the melody's rows.
    shown = "".join(re.findall(r"\n Melody(.*)", run.screen())).count(".")
    run.end_by(number)
    assert shown <= rests_in("kotekan-rescue/1.txt") <= 450


def holding_a_key():
    run = open_long_cycle("s.txt")
    wait_until(lambda: "Saved" in run.screen())
    start, presses = time.time(), 0
    changes = {"screen": (0, start), "file": (0, start)}
    while changes["screen"][0] < 300:
        while presses < min(300, (time.time() - start) * 30):
            presses += 1
            run.press(b"iq" if presses == 300 else b"i", b"")
        if not run.watch(0.02):
            break
        for name, rests in [("screen", pulses_shown(run) - len(NOTES)), ("file", rests_in("s.txt"))]:
            if rests != changes[name][0]:
                changes[name] = (rests, time.time())
            assert time.time() - changes[name][1] < 1, f"the {name} stood still at {rests} rests"
    run.watch(20)
    assert run.exit_code() == 0 and rests_in("s.txt") == 300 and os.listdir() == ["s.txt"]


def open_scale(times):
    """Opens the slowest kind of score for c, and returns the run and the melody."""
    melody = " ".join(["1 2 3 4 5 6 7 8 9 10 9 8 7 6 5 4 3 2"] * times)
    parts = f"polos: {melody} sangsih: [.]x{18 * times}"
    Path("s.txt").write_text(f"strokes: 32 leap: 1 melody: {melody} pinned: {parts}")
    return Run("s.txt"), melody


def a_signal_during_a_slow_completion():
    run, melody = open_scale(1100)  # One c takes over five seconds.
    Path("s.txt").write_text("my list")
    run.press(b"", b"Not saved")
    run.press(b"c" * 50, b"")
    run.watch(0.3)
    run.end_by(signal.SIGTERM)
    assert melody_in("kotekan-rescue/1.txt") == melody


def a_report_that_ends_while_it_is_busy():
    """The program sees the rest a second late, but the terminal paused for much less."""
    run, melody = open_scale(227)
    run.press(b"cc\x1b", b"")
    run.watch(0.1)
    run.press(b"[<64;20;5Mq", b"")
    run.watch(60)
    assert run.exit_code() == 0 and melody_in("s.txt") == melody
    assert "strokes: 32\nleap: 1\n" in Path("s.txt").read_text()


run_checks(
    240,
    lambda: ending_with_keys_waiting(signal.SIGHUP),
    lambda: ending_with_keys_waiting(signal.SIGTERM),
    holding_a_key,
    a_signal_during_a_slow_completion,
    a_report_that_ends_while_it_is_busy,
)
