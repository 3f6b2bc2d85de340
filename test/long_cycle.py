#!/usr/bin/env python3
"""Divides long cycles in the built program, and checks the saved parts with none of its code."""
import random, re, signal, sys, time
from terminals import END, ESC, HOME, Run

# The longest gong cycles have about a thousand pulses.
PULSES = int(sys.argv[1]) if len(sys.argv) > 1 else 2048

DOWN, RIGHT, LEFT = b"\x1b[B", b"\x1b[C", b"\x1b[D"
PAGE_DOWN = b"\x1b[6~"  # It moves by 16 pulses.

# These double 3 4 until it has the most pulses that a paste allows.
LONGEST = b"34" + (HOME + b"v" + END + b"yP" + ESC) * 11


def type_on_terminal(path, keys):
    run = Run(path)
    run.press(keys, b"")
    assert run.quit(120) == 0


def written_out(text, heading):
    section = re.search(heading + r":([^:]*?)(\w+:|\Z)", text).group(1)
    return re.sub(r"\[([^]]*)\]x(\d+)", lambda m: (m[1] + " ") * int(m[2]), section).split()


def check(name, melody, strokes, leap):
    with open("long.txt", "w") as file:
        signs = " ".join(melody)
        file.write(f"strokes: {strokes} leap: {leap} melody: {signs} polos: {signs} ")
        file.write(f"sangsih: [.]x{len(melody)} pinned: 1")
    start = time.time()
    type_on_terminal("long.txt", b"c")
    print(f"{name}: {time.time() - start:.2f} s")

    with open("long.txt") as file:
        text = re.sub("#.*", "", file.read())
    parts = [written_out(text, "polos"), written_out(text, "sangsih")]
    assert [set(pair) - {"."} for pair in zip(*parts)] == [{key} for key in melody]
    assert parts[0][0] == melody[0], "the pinned note moved"
    for part in parts:
        twice = part + part
        runs = "".join(" " if sign == "." else "x" for sign in twice).split()
        assert "." in part and all(len(run) <= strokes for run in runs)
        keys = [int(sign) for sign in twice if sign != "."]
        assert all(abs(a - b) <= leap for a, b in zip(keys, keys[1:]))


def check_passages(name, keys, polos, sangsih):
    """Types the keys on the longest cycle that pasting can make."""
    start = time.time()
    type_on_terminal(f"{name}.txt", LONGEST + keys)
    print(f"{name}: {time.time() - start:.2f} s")

    with open(f"{name}.txt") as file:
        text = re.sub("#.*", "", file.read())
    assert written_out(text, "polos") == list(polos), name
    assert written_out(text, "sangsih") == list(sangsih), name


def check_sheet(name, path, keys, melody):
    """Types the keys and then w, and returns the sheet's lines."""
    start = time.time()
    type_on_terminal(path, keys + b"w")
    print(f"{name}: {time.time() - start:.2f} s")

    with open("kotekan-sheet.txt", encoding="utf-8") as file:
        lines = file.read().splitlines()
    assert " ".join(line[10:] for line in lines[7::9]).split() == [*melody, "↺"], name
    numbers = " ".join(lines[3::9]).split()
    assert numbers == [f"╷{number}" for number in range(1, len(melody) + 1, 4)], name
    return lines


signal.alarm(120)
random.seed(1)
check("a repeated figure", list("34534534") * (PULSES // 8), 2, 1)
check("one key", ["5"] * PULSES, 3, 0)
check("any key, loose limits", [str(random.randint(1, 10)) for _ in range(PULSES)], PULSES, 9)

ALL = HOME + b"v" + END
check_passages("one paste too many", b"P" + END + b"5", "34" * 2048 + "5", "." * 4097)
check_passages("the whole cycle", ALL + b"hhlbpp" + DOWN, "." * 4096, "45" * 2048)
check_passages("deleted and pasted", ALL + b"yxP", "34" * 2048, "." * 4096)
check_passages("2,047 returns", HOME + DOWN + b"v" + RIGHT + b"m", ".4" * 2048, "3." * 2048)

# Every other stretch is like this passage until its last note, which makes the slowest search.
keys = HOME + PAGE_DOWN * 64 + b"9" + LEFT + b"v" + HOME + DOWN + b"m"
check_passages("near misses", keys, "." * 1025 + "4" + "34" * 1535, "34" * 512 + "9" + "." * 3071)

lines = check_sheet("the longest sheet", "sheet.txt", LONGEST, "34" * 2048)
assert lines[1].endswith(" 4096 pulses flagged.") and len(lines) == 2306
assert "".join(lines).count("↺") == 1
