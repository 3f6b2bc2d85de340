"""Runs the built program on a real terminal, for the other scripts."""
import fcntl, os, pty, re, select, signal, struct, tempfile, termios, time
from pathlib import Path

FOLDER = os.getcwd()

ESC, HOME, END = b"\x1b", b"\x1b[H", b"\x1b[F"
END_OF_FRAME = b"\x1b[?2026l"
TIOCGPTN = 0x80045430  # Asks Linux for a terminal's number.


def new_folder():
    return tempfile.mkdtemp(dir=FOLDER)


def run_checks(seconds, *checks):
    """Calls each check in an empty folder, and fails if together they take longer than this."""
    signal.alarm(seconds)
    for check in checks:
        os.chdir(new_folder())
        check()


def wait_until(is_done):
    deadline = time.time() + 20
    while not is_done():
        assert time.time() < deadline, "it didn't happen in time"
        time.sleep(0.01)


class Run:
    def __init__(self, path, expected=b"Melody"):
        self.child, self.terminal = pty.fork()
        if self.child == 0:
            # Whatever started the tests may have been ignoring these.
            for number in [signal.SIGHUP, signal.SIGINT, signal.SIGQUIT]:
                signal.signal(number, signal.SIG_DFL)
            os.execve(os.environ["PROGRAM"], ["kotekan", path], {**os.environ, "TERM": "xterm"})
        fcntl.ioctl(self.terminal, termios.TIOCSWINSZ, struct.pack("HHHH", 24, 80, 0, 0))
        self.output, self.drawn, self.rows = b"", 0, [[" "] * 80 for _ in range(24)]
        self.press(b"", expected)

    def has_shown(self, text):
        while text not in self.output and select.select([self.terminal], [], [], 0)[0]:
            self.output += os.read(self.terminal, 65536)  # This fails if the program has ended.
        return text in self.output

    def press(self, keys, expected):
        os.write(self.terminal, keys)
        wait_until(lambda: self.has_shown(expected))

    def watch(self, seconds):
        """Takes the output for this long. Returns False as soon as the program has ended."""
        deadline = time.time() + seconds
        while select.select([self.terminal], [], [], max(deadline - time.time(), 0))[0]:
            try:
                self.output += os.read(self.terminal, 65536)
            except OSError:  # Linux reports the end of a terminal's output as an error.
                return False
            if time.time() > deadline:
                break
        return True

    def screen(self):
        """The last whole frame. This knows only the sequences that the program draws with."""
        self.watch(0)
        end = max(self.output.rfind(END_OF_FRAME), self.drawn)
        text, self.drawn = self.output[self.drawn : end].decode(), end
        row = column = 0
        for numbers, command, char in re.findall(r"\x1b\[([0-?]*)([@-~])|(.)", text):
            if command == "H":
                row, column = (int(number) - 1 for number in (numbers or "1;1").split(";"))
            elif command == "J":
                self.rows = [[" "] * 80 for _ in range(24)]
            elif command == "K":
                self.rows[row][column:] = " " * (80 - column)
            elif char:
                self.rows[row][min(column, 79)] = char
                column += 1
        return "\n".join("".join(cells) for cells in self.rows)

    def stop_output(self):
        """Makes the terminal take no more output, as after Ctrl-S."""
        number = struct.unpack("I", fcntl.ioctl(self.terminal, TIOCGPTN, bytes(4)))[0]
        self.far_end = os.open(f"/dev/pts/{number}", os.O_RDWR | os.O_NOCTTY)
        termios.tcflow(self.far_end, termios.TCOOFF)

    def quit(self, seconds):
        """Presses q, and returns the exit code. The program has this long to end."""
        self.press(b"q", b"")
        assert not self.watch(seconds), "it hung"
        return self.exit_code()

    def end_by(self, number):
        """For SIGHUP, this closes the terminal."""
        if number == signal.SIGHUP:
            os.close(self.terminal)
        else:
            os.kill(self.child, number)
            self.watch(60)
        assert self.exit_code() == -number

    def has_ended(self):
        return os.waitid(os.P_PID, self.child, os.WEXITED | os.WNOHANG | os.WNOWAIT) is not None

    def exit_code(self):
        return os.waitstatus_to_exitcode(os.waitpid(self.child, 0)[1])


def melody_in(path):
    text = Path(path).read_text()
    return " ".join(re.search(r"melody:([^:]*?)\w+:", text).group(1).split())
