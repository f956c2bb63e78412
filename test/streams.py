#!/usr/bin/env python3
"""Tries every way of naming standard output on every kind of stream, alone and with standard error.

The stream has to get exactly the WAV, or else the run has to be refused before any of it is sent.
"""
import contextlib
import fcntl
import itertools
import os
import pathlib
import pty
import signal
import socket
import termios
import tty
from subprocess import PIPE

from derby import STDOUT_NAMES, is_error, run, start

OTHER_NAMES = ["link", "link-to-link", "/dev/./stdout", "/proc/self/fd/1", "/dev/fd/{copy}"]

# Each kind of stream, with the names that only it has. "" is a run with no --out.
KINDS = {
    "pipe": [],
    "socket": [],
    "terminal": ["{terminal}", "/dev/tty"],
    "file": ["", "derby.wav", "hard-link"],
    "named pipe": ["", "derby.wav", "hard-link"],
}


def open_stream(kind):
    """Returns a new stream's reading and writing descriptors."""
    if kind == "pipe":
        return os.pipe()
    if kind == "socket":
        return [end.detach() for end in socket.socketpair()]
    if kind == "terminal":
        reader, writer = pty.openpty()
        tty.setraw(writer)
        return reader, writer

    for name in ["derby.wav", "hard-link"]:
        pathlib.Path(name).unlink(missing_ok=True)
    if kind == "named pipe":
        os.mkfifo("derby.wav")
    reader = os.open("derby.wav", os.O_RDONLY | os.O_CREAT | os.O_NONBLOCK)
    os.set_blocking(reader, True)
    os.link("derby.wav", "hard-link")
    return reader, os.open("derby.wav", os.O_WRONLY)


def read_to_end(reader):
    chunks = []
    with contextlib.suppress(OSError):  # A terminal ends with an error.
        while chunk := os.read(reader, 1 << 20):
            chunks.append(chunk)
    os.close(reader)
    return b"".join(chunks)


def take_over_terminal():
    os.setsid()
    fcntl.ioctl(1, termios.TIOCSCTTY, 0)


def send_to(kind, name, has_stderr):
    """Returns the exit status, what the stream got, and what standard error got if it's apart."""
    reader, writer = open_stream(kind)
    is_terminal = kind == "terminal"
    out = name.format(copy=writer, terminal=is_terminal and os.ttyname(writer))
    with start(
        *(["--out", out] if out else []),
        stdout=writer,
        stderr=writer if has_stderr else PIPE,
        pass_fds=[writer],
        preexec_fn=take_over_terminal if is_terminal else None,
    ) as derby:
        os.close(writer)
        if kind == "file":
            derby.wait()
        streamed = read_to_end(reader)
        errors = derby.communicate()[1] or b""
    return derby.returncode, streamed, errors


def is_right(name, has_stderr, status, streamed, errors):
    if name in STDOUT_NAMES and not has_stderr:
        printout = PRINTOUT.replace(b"plain.wav", name.encode())
        return (status, streamed, errors) == (0, SOUND, printout)

    return status == 1 and is_error(streamed + errors) and (has_stderr or streamed == b"")


signal.alarm(300)
PRINTOUT = run("--out", "plain.wav", check=True).stdout
SOUND = pathlib.Path("plain.wav").read_bytes()
os.symlink("/dev/stdout", "link")
os.symlink("link", "link-to-link")
cases = [
    (kind, name, has_stderr)
    for kind, own_names in KINDS.items()
    for name, has_stderr in itertools.product(STDOUT_NAMES + OTHER_NAMES + own_names, [False, True])
]
wrong = [case for case in cases if not is_right(*case[1:], *send_to(*case))]
assert not wrong, f"{len(wrong)} of {len(cases)} cases went wrong: {wrong}"
