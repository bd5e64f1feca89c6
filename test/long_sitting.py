#!/usr/bin/env python3
"""Hands in 200 heavily worn stones, starting at the greatest stone number, on a real terminal."""
import fcntl
import os
import pty
import re
import select
import struct
import subprocess
import termios

FIRST = 2**32 - 1
STONES = 200
RIGHT = "\x1b[C"

terminal, program_side = pty.openpty()
fcntl.ioctl(terminal, termios.TIOCSWINSZ, struct.pack("HHHH", 24, 80, 0, 0))
program = subprocess.Popen(
    [os.environ["PROGRAM"], "--stone", str(FIRST), "--wear", "heavy"],
    stdin=program_side,
    stdout=program_side,
    stderr=program_side,
    env={**os.environ, "TERM": "xterm-256color"},
)
os.close(program_side)


def read_more():
    """Returns no bytes once the program has closed the terminal."""
    assert select.select([terminal], [], [], 20)[0], "the program stopped answering"
    try:
        return os.read(terminal, 65536)
    except OSError:
        return b""


def press(keys, expected):
    os.write(terminal, keys.encode())
    shown = b""
    while expected.encode() not in shown:
        more = read_more()
        assert more, f"the program ended before it showed {expected}"
        shown += more


try:
    press("", "Restore")
    press("\r", "Gap")
    for _ in range(STONES):
        press("w" * 20 + RIGHT + "." * 50 + "\t\t\t\ry", "Guesses")
        press("n", "Gap")
    press("\x1b", "Stop")
    os.write(terminal, b"y")
    printed = b"".join(iter(read_more, b"")).decode(errors="replace")
    assert program.wait(20) == 0
finally:
    program.kill()

for number in range(FIRST, FIRST + STONES):
    assert f"Stone {number}, heavy wear: " in printed, f"stone {number} wasn't printed"
assert printed.count("Your reading didn't fit.") == 2 * STONES

# No reading fitted, so each name in the index is legible or unknown.
filed = []
for line in printed.partition("\r\n\r\nIndex\r\n")[2].splitlines():
    name = "([A-Z][a-z]+|unknown)"
    entry = re.fullmatch(rf"{name}, {name}, died (?:\d+|unknown) \(stone (\d+), heavy\)", line)
    assert entry, f"the index has {line}"
    surname, forename, number = entry.groups()
    filed.append((surname == "unknown", surname, forename == "unknown", forename, int(number)))
assert filed == sorted(filed), "the index is out of order"
assert sorted(entry[-1] for entry in filed) == list(range(FIRST, FIRST + STONES))
