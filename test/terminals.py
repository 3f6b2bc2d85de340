"""Runs the built program on a real terminal, for the other scripts."""
import fcntl, os, pty, re, select, signal, struct, termios, time
from pathlib import Path


def wait_until(is_done):
    deadline = time.time() + 20
    while not is_done():
        assert time.time() < deadline, "it didn't happen in time"
        time.sleep(0.01)


class Run:
    def __init__(self, path):
        self.child, self.terminal = pty.fork()
        if self.child == 0:
            # Whatever started the tests may have been ignoring these.
            for number in [signal.SIGHUP, signal.SIGINT, signal.SIGQUIT]:
                signal.signal(number, signal.SIG_DFL)
            os.execve(os.environ["PROGRAM"], ["kotekan", path], {**os.environ, "TERM": "xterm"})
        fcntl.ioctl(self.terminal, termios.TIOCSWINSZ, struct.pack("HHHH", 24, 80, 0, 0))
        self.output = b""
        self.press(b"", b"Melody")

    def has_shown(self, text):
        while text not in self.output and select.select([self.terminal], [], [], 0)[0]:
            self.output += os.read(self.terminal, 65536)  # This fails if the program has ended.
        return text in self.output

    def press(self, keys, expected):
        os.write(self.terminal, keys)
        wait_until(lambda: self.has_shown(expected))

    def exit_code(self):
        return os.waitstatus_to_exitcode(os.waitpid(self.child, 0)[1])


def melody_in(path):
    text = Path(path).read_text()
    return " ".join(re.search(r"melody:([^:]*?)\w+:", text).group(1).split())
