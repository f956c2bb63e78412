#!/usr/bin/env python3
"""Sends the built program's sound down pipes, and checks that the printout is kept apart from it."""
import contextlib
import fcntl
import os
import pathlib
import select
from subprocess import DEVNULL, PIPE

from derby import LOST_RACE, STDOUT_NAMES, is_error, run, size_limit, start

BYTES_PER_SECOND = 44100 * 4


def saved_by_name(shown_as, *options):
    """Returns the race's WAV file, and its printout as it should be for the name `shown_as`."""
    printout = run("--out", "plain.wav", *options, check=True).stdout
    assert b"\nSaved as plain.wav\n" in printout
    sound = pathlib.Path("plain.wav").read_bytes()
    return sound, printout.replace(b"plain.wav", shown_as.encode())


def check_standard_output(out, *options):
    sound, printout = saved_by_name(out, *options)
    done = run("--out", out, *options, check=True)
    assert done.stdout == sound, f"{out} got {len(done.stdout) - len(sound)} bytes too many"
    assert done.stderr == printout, (out, done.stderr)


@contextlib.contextmanager
def playing(out, *options):
    """Starts a race, and gives it along with the end of the pipe that a player would read."""
    with start("--out", out, *options) as derby:
        try:
            if out in STDOUT_NAMES:
                yield derby, derby.stdout
            else:
                with open(os.open(out, os.O_RDONLY | os.O_NONBLOCK), "rb") as player:
                    ready, _, _ = select.select([player, derby.stderr], [], [], 60)
                    assert player in ready, f"nothing came down {out}"
                    os.set_blocking(player.fileno(), True)
                    yield derby, player
        finally:
            derby.kill()


def check_named_pipe():
    sound, printout = saved_by_name("player")
    with playing("player") as (derby, player):
        assert player.read() == sound
        assert derby.communicate(timeout=60) == (printout, b"")
        assert derby.returncode == 0
    assert pathlib.Path("player").is_fifo()


def open_pipe(kind):
    """Returns a new pipe's reading and writing descriptors, and the --out that leads to it."""
    if kind == "named":
        reader = os.open("player", os.O_RDONLY | os.O_NONBLOCK)
        os.set_blocking(reader, True)
        return reader, os.open("player", os.O_WRONLY), "player"
    reader, writer = os.pipe()
    return reader, writer, f"/dev/fd/{writer}" if kind == "descriptor" else kind


def check_winner_is_heard_first(kind, capacity):
    """A player that has got to two seconds after the ring is still waiting for the printout."""
    race, ring = ["-s", "7", "-c", "15", "-t", "140"], 59.8
    reader, writer, out = open_pipe(kind)
    fcntl.fcntl(writer, fcntl.F_SETPIPE_SZ, capacity)
    stdout = writer if out in STDOUT_NAMES else PIPE
    with start(*race, "--out", out, stdout=stdout, pass_fds=[writer]) as derby:
        os.close(writer)
        screen = derby.stdout or derby.stderr
        with open(reader, "rb") as player:
            player.read(44 + round((ring + 2) * BYTES_PER_SECOND))
            assert select.select([screen], [], [], 0.5)[0] == [], f"too soon: {kind}, {capacity}"
            player.read()
        assert b"Chip wins" in screen.read()


def check_player_that_quits(out, bytes_heard):
    with playing(out) as (derby, player):
        assert len(player.read(bytes_heard)) == bytes_heard
        other_streams = [stream for stream in (derby.stdout, derby.stderr) if stream is not player]
        assert select.select(other_streams, [], [], 0.2)[0] == [], "it printed too soon"
        player.close()
        assert derby.wait(timeout=60) == 1
        printed = b"".join(stream.read() for stream in other_streams)
        assert is_error(printed, then=LOST_RACE), printed


def check_race_is_not_lost():
    with playing("/dev/stdout", "-s", "7", "-c", "15", "--form", "boards,stairs") as (derby, player):
        player.read(1_000_000)
        player.close()
        assert derby.wait(timeout=60) == 1
        assert derby.stderr.read().splitlines() == [
            b'derby: "standard output": it\'s closed',
            b"That was race 7, 15 corridors, form boards,stairs.",
        ]


def check_sound_that_is_cut_short():
    limit = size_limit(1_000_000)
    with open("cut.wav", "wb") as file:
        done = run("--out", "/dev/stdout", stdout=file, preexec_fn=limit)
    assert done.returncode == 1 and is_error(done.stderr, then=LOST_RACE), done

    pathlib.Path("kept.wav").write_bytes(b"an older race")
    done = run("--out", "kept.wav", preexec_fn=limit)
    assert (done.returncode, done.stdout) == (1, b""), done
    assert is_error(done.stderr, about="kept.wav", then=LOST_RACE), done
    assert pathlib.Path("kept.wav").read_bytes() == b"an older race"


def check_lost_printout():
    with open("/dev/full", "wb") as full:
        assert run("--out", "/dev/stdout", stderr=full).returncode == 1


def check_discarded():
    _, printout = saved_by_name("/dev/null")
    assert run("--out", "/dev/null", check=True).stdout == printout
    assert run("--out", "/dev/null", stdout=DEVNULL, check=True).stderr == b""
    run("--out", "/dev/stdout", stdout=DEVNULL, stderr=DEVNULL, check=True)


if __name__ == "__main__":
    os.mkfifo("player")
    for out in STDOUT_NAMES:
        check_standard_output(out)
        check_standard_output(out, "--no-spoilers")
        check_standard_output(out, "--form", "boards,stairs")
    check_standard_output("/dev/stdout", "-c", "24", "-t", "60")  # the longest race
    check_named_pipe()
    for kind in ["named", "descriptor", *STDOUT_NAMES]:
        for capacity in [1 << 16, 1 << 20]:  # Linux's usual size, and the most that it lets you set
            check_winner_is_heard_first(kind, capacity)
    for out in [*STDOUT_NAMES, "player"]:
        for bytes_heard in [1, 3_000_000]:
            check_player_that_quits(out, bytes_heard)
    check_race_is_not_lost()
    check_sound_that_is_cut_short()
    check_lost_printout()
    check_discarded()
