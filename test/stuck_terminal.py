#!/usr/bin/env python3
"""Ends the built program on a terminal that takes no output, which a simulated one always does."""
import itertools, os, re, signal, termios, time
from pathlib import Path
from terminals import HOME, Run, new_folder, run_checks, wait_until


def stopped(run):
    run.stop_output()


def unread(run):
    """Each Ctrl-L draws the screen again, until a frame is stuck halfway."""
    os.write(run.terminal, b"\x0c" * 200)


def stopped_while_suspended(run):
    run.press(b"\x1a", b"\x1b[?1049l")
    run.stop_output()
    os.kill(run.child, signal.SIGCONT)


BLOCKS = [stopped, unread, stopped_while_suspended]

# What comes next. All but the first give the program something to write.
EVENTS = [b"", HOME, b"q", b"\x03", b"\x1a", signal.SIGWINCH, signal.SIGCONT]
ENDINGS = [signal.SIGTERM, signal.SIGINT, signal.SIGUSR1, signal.SIGHUP]


def a_signal_keeps_the_work():
    """The runs go side by side, since each waits a while for its terminal."""
    runs = {}
    for case in itertools.product(BLOCKS, EVENTS, ENDINGS):
        os.chdir(new_folder())
        runs[case] = (Run("no/s.txt"), Path.cwd() / "kotekan-rescue")
        runs[case][0].press(b"345", b"")
    for (block, _, _), (run, _) in runs.items():
        run.press(b"", b"Not saved")
        block(run)

    time.sleep(1)
    for (_, event, _), (run, _) in runs.items():
        if isinstance(event, bytes):
            os.write(run.terminal, event)
        else:
            os.kill(run.child, event)

    time.sleep(1)
    for (_, _, number), (run, _) in runs.items():
        if number == signal.SIGHUP:
            os.close(run.terminal)
        else:
            os.kill(run.child, number)
    for case, (run, rescue) in runs.items():
        wait_until(run.has_ended)
        assert run.exit_code() == -case[2] and os.listdir(rescue) == ["1.txt"], case
        words = re.sub("#.*", "", (rescue / "1.txt").read_text()).split()
        assert " ".join(words).endswith("3 4 5 pinned: polos: 3 4 5 sangsih: . . ."), case


def quitting_waits_for_the_terminal():
    run = Run("no/s.txt")
    run.press(b"345", b"Not saved")
    run.stop_output()
    run.press(b"q", b"")
    wait_until(lambda: os.path.exists("kotekan-rescue/1.txt"))
    time.sleep(3)  # This is longer than it would wait after a signal.
    termios.tcflow(run.far_end, termios.TCOON)
    run.watch(20)
    printed = run.output.partition(b"\x1b[?1049l")[2]
    assert run.exit_code() == 1 and b"  3 4 5" in printed and b"kotekan-rescue/1.txt" in printed


run_checks(120, a_signal_keeps_the_work, quitting_waits_for_the_terminal)
