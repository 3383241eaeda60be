"""Runs the built program on a pseudo-terminal, for the scripts beside this file."""
import fcntl
import os
import pty
import re
import select
import struct
import termios
import time

CONTROL_SEQUENCE = re.compile(rb"\x1b\[[0-9;?<>=]*[ -/]*[@-~]")
ESCAPE = "\x1b"
LEFT = "\x1b[D"
END = "\x1b[F"
EDITION = "\x0e"
FIXES = "\x14"
REDRAW = "\x0c"
QUIT = "\x11"


class Program:
    def __init__(self, *arguments):
        self.pid, self.terminal = pty.fork()
        if self.pid == 0:
            fcntl.ioctl(0, termios.TIOCSWINSZ, struct.pack("HHHH", 30, 100, 0, 0))
            program = os.environ["PROGRAM"]
            os.execve(program, [program, *arguments], {**os.environ, "TERM": "xterm"})
        self.wait_for("Search:")

    def press(self, keys, expected):
        """Only changed cells are sent to a terminal, so this asks for the whole screen."""
        os.write(self.terminal, (keys + REDRAW).encode())
        self.wait_for(expected)

    def wait_for(self, expected):
        output, deadline = b"", time.monotonic() + 60
        wanted = expected.replace(" ", "").encode()
        while wanted not in CONTROL_SEQUENCE.sub(b"", output).replace(b" ", b""):
            assert time.monotonic() < deadline, f"no {expected!r} in {output[-1500:]!r}"
            if select.select([self.terminal], [], [], 1)[0]:
                output += os.read(self.terminal, 1 << 16)
            else:
                os.write(self.terminal, REDRAW.encode())

    def quit(self):
        os.write(self.terminal, QUIT.encode())
        try:
            while os.read(self.terminal, 1 << 16):
                pass
        except OSError:
            pass  # Linux reports a closed terminal as an error.
        assert os.waitstatus_to_exitcode(os.waitpid(self.pid, 0)[1]) == 0
