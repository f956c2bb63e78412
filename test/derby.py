"""What the scripts about saving share: a short race, ways to run it and a check of its errors."""
import os
import resource
import shlex
import signal
import subprocess
from subprocess import PIPE

# A later option overrides one of these.
RACE = [os.environ["PROGRAM"], "Chip", "Berg", "-s", "1", "-c", "8", "-t", "200"]
STDOUT_NAMES = ["/dev/stdout", "/dev/fd/1"]

# The lines that may follow an error's first.
WARNING = b"The sound is new, but its envelope wasn't saved. Don't send an old one with it.\n"
LOST_RACE = b"That was race 1, 8 corridors.\n"


def start(*options, stdout=PIPE, stderr=PIPE, **settings):
    return subprocess.Popen([*RACE, *options], stdout=stdout, stderr=stderr, **settings)


def run(*options, in_shell=None, stdout=PIPE, stderr=PIPE, **settings):
    """Runs the race to its end. `in_shell` is more of its command line, for bash to read."""
    command = [*RACE, *options]
    if in_shell:
        command = ["bash", "-c", f"exec {shlex.join(command)} {in_shell}"]
    return subprocess.run(command, stdout=stdout, stderr=stderr, timeout=60, **settings)


def size_limit(max_bytes):
    """Returns a `preexec_fn` under which a write fails once its file has this many bytes."""

    def set_limit():
        signal.signal(signal.SIGXFSZ, signal.SIG_IGN)
        resource.setrlimit(resource.RLIMIT_FSIZE, (max_bytes, max_bytes))

    return set_limit


def is_error(printed, about=None, then=b"", has_note=False):
    """One line has to say what went wrong, and name any file `about`. Only `then` may follow it.

    With `has_note`, Stet's library adds a few words in parentheses to the file's name.
    """
    opening = "derby: "
    if about:
        name = about.replace("/./", "/")  # A path is tidied like this in any error.
        opening += f'"{name} (' if has_note else f'"{name}"'
    first, newline, rest = printed.partition(b"\n")
    return first.startswith(opening.encode()) and newline == b"\n" and rest == then
