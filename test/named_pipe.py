#!/usr/bin/env python3
"""A score that came through a named pipe can't be read again, so it's printed at the end."""
import fcntl, os, pty, signal, struct, termios, time


def check(keys, melody):
    os.mkfifo("pipe")
    child, terminal = pty.fork()
    if child == 0:
        os.execve(os.environ["PROGRAM"], ["kotekan", "pipe"], {**os.environ, "TERM": "xterm"})
    signal.signal(signal.SIGALRM, lambda *_: os.kill(child, signal.SIGKILL))
    signal.alarm(20)
    fcntl.ioctl(terminal, termios.TIOCSWINSZ, struct.pack("HHHH", 24, 80, 0, 0))
    with open("pipe", "w") as pipe:
        pipe.write("strokes: 2 leap: 3 melody: 1 2 polos: 1 . sangsih: . 2 pinned:")

    output = b""
    while b"Melody" not in output:
        output += os.read(terminal, 65536)
    os.write(terminal, keys)
    time.sleep(1)  # Long enough for a save, or for a check of the file.
    os.write(terminal, b"q")
    try:
        while chunk := os.read(terminal, 65536):
            output += chunk
    except OSError:  # Linux reports the end of a terminal's output as an error.
        pass

    status = os.waitpid(child, 0)[1]
    signal.alarm(0)
    os.remove("pipe")
    assert os.WIFEXITED(status), "it hung"
    assert os.WEXITSTATUS(status) == 1 and b"melody:\r\n  " + melody in output


check(b"7", b"7 2")
check(b"", b"1 2")
check(b"w", b"1 2")
assert os.path.exists("kotekan-sheet.txt")
