#!/usr/bin/env python3
"""Gives the built program, $PROGRAM, its scenario through a named pipe, and then presses l."""
import fcntl
import os
import pty
import select
import struct
import subprocess
import termios

SCENARIO = """
networks Apex Bolt Main Spare Juno Kite Home
origin Home
Apex peers Bolt
Apex provides Main Juno
Bolt provides Spare Kite
Main provides Home
Spare provides Home
"""

os.mkfifo("p")
keyboard, terminal = pty.openpty()
fcntl.ioctl(terminal, termios.TIOCSWINSZ, struct.pack("4H", 24, 80, 0, 0))
writer = subprocess.Popen(["sh", "-c", 'echo "$0" > p', SCENARIO])
program = subprocess.Popen([os.environ["PROGRAM"], "p"], stdin=terminal, stdout=terminal)


def press(keys, word):
    os.write(keyboard, keys)
    drawn = b""
    while word not in drawn:
        assert select.select([keyboard], [], [], 10)[0], f"it didn't show {word}"
        drawn += os.read(keyboard, 65536)


try:
    press(b"", b"RUNNING")
    press(b"\r", b"SETTLED")
    press(b"l", b"can't be loaded again")
    # Ctrl-L draws the whole screen again.
    press(b"\x0c", b"Step 8.")
    # This is the code that leaves the full screen.
    press(b"q", b"\x1b[?1049l")
    assert program.wait(10) == 0
finally:
    program.kill()
    writer.kill()
