#!/usr/bin/env python3
"""Sends the built program's sound down pipes, and checks that the printout is kept apart from it."""
import contextlib
import fcntl
import os
import pathlib
import resource
import select
import signal
import subprocess
from subprocess import DEVNULL, PIPE

RACE = [os.environ["PROGRAM"], "Chip", "Berg", "-s", "1", "-c", "8", "-t", "200"]
STDOUT_NAMES = ["/dev/stdout", "/dev/fd/1"]
BYTES_PER_SECOND = 44100 * 4


def run(out, *options, stdout=PIPE, stderr=PIPE, **settings):
    command = [*RACE, "--out", out, *options]
    return subprocess.run(command, stdout=stdout, stderr=stderr, timeout=60, **settings)


def saved_by_name(shown_as, *options):
    """Returns the race's WAV file, and its printout as it should be for the name `shown_as`."""
    printout = run("plain.wav", *options, check=True).stdout
    assert b"\nSaved as plain.wav\n" in printout
    sound = pathlib.Path("plain.wav").read_bytes()
    return sound, printout.replace(b"plain.wav", shown_as.encode())


def check_standard_output(out, *options):
    sound, printout = saved_by_name(out, *options)
    done = run(out, *options, check=True)
    assert done.stdout == sound, f"{out} got {len(done.stdout) - len(sound)} bytes too many"
    assert done.stderr == printout, (out, done.stderr)


@contextlib.contextmanager
def playing(out, *options):
    """Starts a race, and gives it along with the end of the pipe that a player would read."""
    with subprocess.Popen([*RACE, "--out", out, *options], stdout=PIPE, stderr=PIPE) as derby:
        try:
            if out in STDOUT_NAMES:
                yield derby, derby.stdout
            else:
                with open(os.open(out, os.O_RDONLY | os.O_NONBLOCK), "rb") as player:
                    ready, _, _ = select.select([player, derby.stderr], [], [], 60)
                    assert player in ready, f"nothing came down {out}"
                    os.set_blocking(player.fileno(), True)
                    yield derby, player
        finally:
            derby.kill()


def check_named_pipe():
    sound, printout = saved_by_name("player")
    with playing("player") as (derby, player):
        assert player.read() == sound
        assert derby.communicate(timeout=60) == (printout, b"")
        assert derby.returncode == 0
    assert pathlib.Path("player").is_fifo()


def open_pipe(kind):
    """Returns a new pipe's reading and writing descriptors, and the --out that leads to it."""
    if kind == "named":
        reader = os.open("player", os.O_RDONLY | os.O_NONBLOCK)
        os.set_blocking(reader, True)
        return reader, os.open("player", os.O_WRONLY), "player"
    reader, writer = os.pipe()
    return reader, writer, f"/dev/fd/{writer}" if kind == "descriptor" else kind


def check_winner_is_heard_first(kind, capacity):
    """A player that has got to two seconds after the ring is still waiting for the printout."""
    race, ring = ["-s", "7", "-c", "15", "-t", "140"], 59.8
    reader, writer, out = open_pipe(kind)
    fcntl.fcntl(writer, fcntl.F_SETPIPE_SZ, capacity)
    stdout = writer if out in STDOUT_NAMES else PIPE
    command = [*RACE, *race, "--out", out]
    with subprocess.Popen(command, stdout=stdout, stderr=PIPE, pass_fds=[writer]) as derby:
        os.close(writer)
        screen = derby.stdout or derby.stderr
        with open(reader, "rb") as player:
            player.read(44 + round((ring + 2) * BYTES_PER_SECOND))
            assert select.select([screen], [], [], 0.5)[0] == [], f"too soon: {kind}, {capacity}"
            player.read()
        assert b"Chip wins" in screen.read()


def check_player_that_quits(out, bytes_heard):
    with playing(out) as (derby, player):
        assert len(player.read(bytes_heard)) == bytes_heard
        other_streams = [stream for stream in (derby.stdout, derby.stderr) if stream is not player]
        assert select.select(other_streams, [], [], 0.2)[0] == [], "it printed too soon"
        player.close()
        assert derby.wait(timeout=60) == 1
        printed = b"".join(stream.read() for stream in other_streams)
        assert is_one_complaint(printed), printed


def check_race_is_not_lost():
    with playing("/dev/stdout", "-s", "7", "-c", "15", "--form", "boards,stairs") as (derby, player):
        player.read(1_000_000)
        player.close()
        assert derby.wait(timeout=60) == 1
        assert derby.stderr.read().splitlines() == [
            b'derby: "standard output": it\'s closed',
            b"That was race 7, 15 corridors, form boards,stairs.",
        ]


def is_one_complaint(printed):
    """One line has to say what went wrong, and one more which race it was."""
    first, _, rest = printed.partition(b"\n")
    return first.startswith(b"derby: ") and rest == b"That was race 1, 8 corridors.\n"


def check_full_disk():
    def limit_files():
        signal.signal(signal.SIGXFSZ, signal.SIG_IGN)
        resource.setrlimit(resource.RLIMIT_FSIZE, (1_000_000, 1_000_000))

    with open("cut.wav", "wb") as file:
        done = run("/dev/stdout", stdout=file, preexec_fn=limit_files)
    assert done.returncode == 1 and is_one_complaint(done.stderr), done

    pathlib.Path("kept.wav").write_bytes(b"an older race")
    done = run("kept.wav", preexec_fn=limit_files)
    assert (done.returncode, done.stdout) == (1, b"") and is_one_complaint(done.stderr), done
    assert pathlib.Path("kept.wav").read_bytes() == b"an older race"


def check_lost_printout():
    with open("/dev/full", "wb") as full:
        assert run("/dev/stdout", stderr=full).returncode == 1


def check_discarded():
    _, printout = saved_by_name("/dev/null")
    assert run("/dev/null", check=True).stdout == printout
    assert run("/dev/null", stdout=DEVNULL, check=True).stderr == b""
    run("/dev/stdout", stdout=DEVNULL, stderr=DEVNULL, check=True)


if __name__ == "__main__":
    os.mkfifo("player")
    for out in STDOUT_NAMES:
        check_standard_output(out)
        check_standard_output(out, "--no-spoilers")
        check_standard_output(out, "--form", "boards,stairs")
    check_standard_output("/dev/stdout", "-c", "24", "-t", "60")  # the longest race
    check_named_pipe()
    for kind in ["named", "descriptor", *STDOUT_NAMES]:
        for capacity in [1 << 16, 1 << 20]:  # Linux's usual size, and the most that it lets you set
            check_winner_is_heard_first(kind, capacity)
    for out in [*STDOUT_NAMES, "player"]:
        for bytes_heard in [1, 3_000_000]:
            check_player_that_quits(out, bytes_heard)
    check_race_is_not_lost()
    check_full_disk()
    check_lost_printout()
    check_discarded()
