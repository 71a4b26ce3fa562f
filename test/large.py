#!/usr/bin/env python3
"""Runs large scenarios to their verdicts in the built program, $PROGRAM, on a pseudo-terminal."""
import fcntl
import os
import pty
import random
import resource
import select
import struct
import subprocess
import termios
import time


def dozen_quarreling_peers(seed=1):
    """Every network peers with every other, passes on everything and prefers a detour."""
    rng = random.Random(seed)
    names = [f"N{number}" for number in range(11)]
    lines = ["networks Home " + " ".join(names), "origin Home"]
    for at, name in enumerate(names):
        lines += [f"{name} provides Home", f"{name} shares all with everyone"]
        lines += [f"{name} peers {other}" for other in names[:at]]
        others = [other for other in names if other != name]
        lines += [f"{name} ranks from {other} at {rng.randrange(400, 500)}" for other in others]
    return lines


def dozen_cut_off():
    """Every network peers with every other and passes on everything, and the only way home fails."""
    names = [f"N{number}" for number in range(11)]
    lines = ["networks Home " + " ".join(names), "origin Home"]
    lines += ["N0 provides Home", "then fail N0 Home"]
    for at, name in enumerate(names):
        lines.append(f"{name} shares all with everyone")
        lines += [f"{name} peers {other}" for other in names[:at]]
    return lines


def hierarchy(count):
    """Each network buys from up to two earlier ones."""
    rng = random.Random(1)
    lines = ["networks " + " ".join(f"N{number}" for number in range(count))]
    lines.append(f"origin N{count - 1}")
    for number in range(1, count):
        providers = rng.sample(range(number), min(number, 2))
        lines += [f"N{provider} provides N{number}" for provider in providers]
    return lines


def play(lines, exchanges):
    """Types each group of keys, and waits for the word that should then be drawn."""
    with open("large.routes", "w") as file:
        file.write("\n".join(lines))

    keyboard, terminal = pty.openpty()
    fcntl.ioctl(terminal, termios.TIOCSWINSZ, struct.pack("4H", 50, 160, 0, 0))
    command = [os.environ["PROGRAM"], "large.routes"]
    program = subprocess.Popen(command, stdin=terminal, stdout=terminal)
    os.close(terminal)
    try:
        for keys, word in exchanges:
            began, drawn = time.monotonic(), b""
            os.write(keyboard, keys)
            while word not in drawn:
                assert select.select([keyboard], [], [], 60)[0], f"it didn't show {word}"
                drawn += os.read(keyboard, 65536)
            print(f"{word.decode()} after {time.monotonic() - began:.2f} s")

        os.write(keyboard, b"q")
        try:
            while os.read(keyboard, 65536):
                pass
        except OSError:
            pass  # This is how Linux says that the program has closed the terminal.
        assert program.wait() == 0
    finally:
        program.kill()


play(dozen_quarreling_peers(), [(b"", b"RUNNING"), (b"\r", b"UNDECIDED"), (b"b", b"RUNNING")])
play(hierarchy(500), [(b"", b"RUNNING"), (b"\r", b"SETTLED"), (b"b", b"RUNNING")])

# The first change looks up to 5,000 steps ahead for the usual paths.
play(dozen_quarreling_peers(), [(b"", b"RUNNING"), (b"\rfv", b"wouldn't")])
play(hierarchy(500), [(b"", b"RUNNING"), (b"fv", b"Usually")])

# A long survey shows its progress, and Esc stops it. Only the rehearsal's screen has a queue.
play(hierarchy(500), [(b"", b"RUNNING"), (b"s", b"Surveying"), (b"\x1b", b"Queue")])
play(dozen_quarreling_peers(), [(b"", b"RUNNING"), (b"s", b"UNDECIDED")])
proposal = ["proposed N0 hides all from N1"]
play(dozen_cut_off() + proposal, [(b"", b"RUNNING"), (b"s", b"UNDECIDED"), (b"\r", b"Queue")])
play(hierarchy(200) + proposal, [(b"", b"RUNNING"), (b"s", b"Moved")])

# x takes every route away, and rolling back brings them back.
blackout = [f"proposed N{number} rejects all" for number in range(500)]
there_and_back = [(b"\r", b"SETTLED"), (b"x", b"RUNNING")] * 2 + [(b"\r", b"ARRIVES")]
play(hierarchy(500) + blackout, [(b"", b"RUNNING")] + there_and_back)


def seconds_for(lines, keys):
    """Returns the processor time that the program takes over these keys."""
    before = resource.getrusage(resource.RUSAGE_CHILDREN)
    # The list of keys is drawn only when the others have been dealt with.
    play(lines, [(b"", b"RUNNING"), (keys + b"?", b"closes")])
    after = resource.getrusage(resource.RUSAGE_CHILDREN)
    return after.ru_utime + after.ru_stime - before.ru_utime - before.ru_stime


# That's 40,000 steps, by the end of which 27,823 messages are waiting.
seconds = seconds_for(dozen_cut_off(), b"\rn" + b"\r" * 8)
assert seconds < 15, f"8 presses of Enter took {seconds:.1f} s"

# A step costs the same, however long the run and its queue have grown. So 8 times the steps take
# about 8 times as long, on any machine.
storms = [(dozen_quarreling_peers(seed), b"") for seed in range(4)] + [(dozen_cut_off(), b"\rn")]
for lines, opening in storms:
    short, long = (seconds_for(lines, opening + b"\r" * presses) for presses in (1, 8))
    assert long < 16 * short + 1, f"8 times the steps took {long / short:.0f} times as long"
