#!/usr/bin/env python3
"""Takes a long trip's notes through the built program, $PROGRAM, on a pseudo-terminal."""
import fcntl
import os
import pty
import select
import struct
import subprocess
import sys
import termios

PROGRAM = os.environ["PROGRAM"]
HAULS = int(sys.argv[1]) if len(sys.argv) > 1 else 2000
TAB, END, F3, F5 = "\t", "\x1b[F", "\x1b[13~", "\x1b[15~"
CTRL_D, CTRL_Q, UP, DOWN, ENTER, F4 = "\x04", "\x11", "\x1b[A", "\x1b[B", "\r", "\x1bOS"


class Typist:
    def __init__(self, *arguments):
        self.keyboard, terminal = pty.openpty()
        fcntl.ioctl(terminal, termios.TIOCSWINSZ, struct.pack("4H", 24, 80, 0, 0))
        self.process = subprocess.Popen([PROGRAM, *arguments], stdin=terminal, stdout=terminal)
        os.close(terminal)
        os.set_blocking(self.keyboard, False)
        self.output = b""
        while b"Twice" not in self.output:
            self.exchange(b"")

    def exchange(self, keys):
        """Sends some of the keys or reads some output. Returns the rest, or None once it has ended."""
        readable, writable, _ = select.select([self.keyboard], [self.keyboard] if keys else [], [], 120)
        assert readable or writable, "the program has stopped responding"
        if writable:
            return keys[os.write(self.keyboard, keys):]
        try:
            chunk = os.read(self.keyboard, 1 << 16)
        except OSError:  # On Linux, this is how a read says that the terminal was closed.
            return None
        self.output += chunk
        return keys if chunk else None

    def type_to_end(self, text):
        keys = text.encode()
        while keys is not None:
            keys = self.exchange(keys)
        assert self.process.wait() == 0, self.output[-2000:]
        assert b"panic" not in self.output, self.output[-2000:]


def paste(lines):
    return "\x1b[200~" + "\r".join(lines) + "\x1b[201~"


def report(command, job):
    return subprocess.run([PROGRAM, command, job], check=True, capture_output=True, text=True).stdout


def copy_notes(job, lines_per_paragraph):
    hauls = [f"Haul {n} cod {n * 37 % 500}.5 kg at {40 + n % 23} fm" for n in range(HAULS)]
    paper = [hauls[at:at + lines_per_paragraph] for at in range(0, HAULS, lines_per_paragraph)]
    text = "\n\n".join("\n".join(lines) for lines in paper) + "\n"
    Typist("first", job).type_to_end(paste(text.split("\n")) + CTRL_D + DOWN + ENTER)

    # In each paragraph she skips a line, repeats one and drops a decimal point. The first typing is
    # right each time, except that she can't make out the very last number.
    keys = ""
    for lines in paper:
        typed = lines[:2] + lines[3:6] + lines[5:-1] + [lines[-1].replace(".", "")]
        last_ruling = UP + ENTER + "smudged" + ENTER if lines is paper[-1] else DOWN + ENTER
        keys += paste(typed) + CTRL_D + (DOWN + ENTER) * 2 + last_ruling
    Typist("second", job).type_to_end(keys + CTRL_D + DOWN + ENTER + CTRL_Q)

    weight = hauls[-1].split()[3]
    assert report("text", job) == text.replace(hauls[-1], hauls[-1].replace(weight, "[?1]"))
    assert report("uncertain", job) == (
        f"[?1] line {len(text.splitlines())}\n"
        f"  first typing:  {weight}\n"
        f"  second typing: {weight.replace('.', '')}\n"
        "  note:          smudged\n"
    )


def check(job):
    """Amends a job that copy_notes has finished, with a mark on its last line."""
    lines = report("text", job).splitlines()
    listed = report("uncertain", job)
    weight = listed.splitlines()[1].split()[-1]

    # She adds a line at the top, queries the last but one, and takes the first typing at the mark.
    keys = ENTER + DOWN + ENTER + "\nling 7 kg" + ENTER + "missed" + ENTER
    keys += END + UP + ENTER + UP + UP + ENTER + "torn" + ENTER
    keys += TAB + ENTER + DOWN + ENTER + "clear now" + ENTER
    Typist("check", job, "QC1").type_to_end(keys + CTRL_Q)

    amended = [lines[0], "ling 7 kg"] + lines[1:-2] + ["[?1]", lines[-1].replace("[?1]", weight)]
    assert report("text", job).splitlines() == amended
    assert report("uncertain", job) == (
        f"[?1] line {len(lines)}\n  queried:       {lines[-2]}\n  note:          torn\n"
    )
    assert [heading.split(" UTC, ")[1] for heading in report("changes", job).splitlines()[::4]] == [
        "QC1 corrected line 1",
        f"QC1 queried line {len(lines)}",
        f"QC1 ruled on line {len(lines) + 1}",
    ]
    assert os.listdir(job) == ["job.json"]


def commit_alone(job):
    hauls = [f"Haul {n} cod {n * 37 % 500}.5 kg" for n in range(HAULS)]
    Typist("first", job).type_to_end(paste(hauls) + CTRL_D + DOWN + ENTER)
    Typist("second", job).type_to_end(paste(hauls) + F4 + DOWN + ENTER + CTRL_Q)

    listed = subprocess.run([PROGRAM, "uncertain", job], capture_output=True, text=True)
    assert listed.returncode == 3
    assert listed.stdout == "".join(
        f"[?{n}] line {n}, not looked at yet\n  first typing:  (nothing)\n  second typing: {haul}\n"
        for n, haul in enumerate(hauls, 1)
    )


def ignore_punctuation(job, other_keys):
    """She leaves out his punctuation, a line and one decimal point. Only those two are stops."""
    his = [f"Haul {n}: cod, {n * 37 % 500}.5 kg (at {40 + n % 23} fm), bag {n % 7}." for n in range(HAULS)]
    hers = [f"Haul {n} cod {n * 37 % 500}.5 kg at {40 + n % 23} fm bag {n % 7}" for n in range(HAULS)]
    Typist("first", job).type_to_end(paste(his) + CTRL_D + DOWN + ENTER)

    typed = hers[:2] + hers[3:-1] + [hers[-1].replace(".", "")]
    keys = F5 + other_keys + paste(typed) + CTRL_D + (DOWN + ENTER) * 2
    Typist("second", job).type_to_end(keys + CTRL_D + DOWN + ENTER + CTRL_Q)
    assert report("text", job).splitlines() == hers[:2] + [his[2]] + hers[3:]


copy_notes("in-paragraphs", 20)
copy_notes("one-table", HAULS)
check("in-paragraphs")
check("one-table")
commit_alone("alone")
ignore_punctuation("punctuation", "")
ignore_punctuation("punctuation-and-spaces", F3)
