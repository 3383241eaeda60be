"""Runs the built program on a pseudo-terminal, for the scripts beside this file."""
import fcntl
import os
import pty
import re
import select
import signal
import struct
import termios
import time

CONTROL_SEQUENCE = re.compile(rb"\x1b\[[0-9;?<>=]*[ -/]*[@-~]")
CURSOR_MOVE = re.compile(rb"\x1b\[(\d+);(\d+)H")
CLEAR_SCREEN = b"\x1b[2J"
CLEAR_LINE = b"\x1b[2K"
FRAME_END = b"\x1b[?2026l"
ROWS, COLUMNS = 30, 100
ESCAPE = "\x1b"
UP = "\x1b[A"
LEFT = "\x1b[D"
END = "\x1b[F"
EDITION = "\x0e"
FIXES = "\x14"
REDRAW = "\x0c"
QUIT = "\x11"


def blank_screen():
    return [[" "] * COLUMNS for _ in range(ROWS)]


class Program:
    def __init__(self, *arguments):
        self.cells, self.undrawn = blank_screen(), b""
        start = time.monotonic()
        self.pid, self.terminal = pty.fork()
        if self.pid == 0:
            fcntl.ioctl(0, termios.TIOCSWINSZ, struct.pack("HHHH", ROWS, COLUMNS, 0, 0))
            program = os.environ["PROGRAM"]
            os.execve(program, [program, *arguments], {**os.environ, "TERM": "xterm"})
        self.wait_for("Search:")
        self.load_time = time.monotonic() - start

    def type(self, keys):
        os.write(self.terminal, keys.encode())

    def read(self):
        output = os.read(self.terminal, 1 << 16)
        frames, _, self.undrawn = (self.undrawn + output).rpartition(FRAME_END)
        if CLEAR_SCREEN in frames:
            self.cells = blank_screen()
        parts = CURSOR_MOVE.split(frames.rpartition(CLEAR_SCREEN)[2])[1:]
        for row, column, sent in zip(parts[0::3], parts[1::3], parts[2::3]):
            if CLEAR_LINE in sent:
                self.cells[int(row) - 1] = [" "] * COLUMNS
            text, start = CONTROL_SEQUENCE.sub(b"", sent).decode(), int(column) - 1
            self.cells[int(row) - 1][start : start + len(text)] = text
        return output

    def screen(self):
        return "".join("".join(row).rstrip() + "\n" for row in self.cells)

    def watch(self, seconds):
        """Keeps `screen` up to date for this long, without pressing a key."""
        deadline = time.monotonic() + seconds
        while (left := deadline - time.monotonic()) > 0:
            if select.select([self.terminal], [], [], left)[0]:
                self.read()

    def cpu_time(self):
        with open(f"/proc/{self.pid}/stat") as stat:
            fields = stat.read().rpartition(")")[2].split()
        return (int(fields[11]) + int(fields[12])) / os.sysconf("SC_CLK_TCK")

    def wait_until_busy(self):
        before, deadline = self.cpu_time(), time.monotonic() + 60
        while self.cpu_time() < before + 0.04:
            assert time.monotonic() < deadline, "the program stayed idle"
            self.watch(0.005)

    def press(self, keys, expected):
        """Only changed cells are sent to a terminal, so this asks for the whole screen."""
        self.type(keys + REDRAW)
        self.wait_for(expected)

    def press_for_notice(self, keys, notice):
        """A notice only lasts until the next key, so this can't ask for the whole screen."""
        self.type(keys)
        deadline = time.monotonic() + 60
        while notice not in self.screen():
            assert time.monotonic() < deadline, f"no {notice!r} in\n{self.screen()}"
            self.watch(0.01)

    def wait_for(self, expected):
        output, deadline = b"", time.monotonic() + 60
        wanted = expected.replace(" ", "").encode()
        while wanted not in CONTROL_SEQUENCE.sub(b"", output).replace(b" ", b""):
            assert time.monotonic() < deadline, f"no {expected!r} in {output[-1500:]!r}"
            if select.select([self.terminal], [], [], 1)[0]:
                output += self.read()
            else:
                self.type(REDRAW)

    def kill(self):
        os.kill(self.pid, signal.SIGKILL)
        os.waitpid(self.pid, 0)

    def quit(self):
        self.type(QUIT)
        try:
            while os.read(self.terminal, 1 << 16):
                pass
        except OSError:
            pass  # Linux reports a closed terminal as an error.
        assert os.waitstatus_to_exitcode(os.waitpid(self.pid, 0)[1]) == 0
