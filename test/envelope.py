#!/usr/bin/env python3
"""Tries the built program's --envelope on real links, pipes, devices and redirections."""
import contextlib
import os
import pty
import tempfile
from pathlib import Path
from subprocess import DEVNULL

from derby import LOST_RACE, WARNING, is_error, run, size_limit, start

OLD = b"last week's\n"
AFTER_SOUND = WARNING + LOST_RACE


def seal(envelope, *options, **settings):
    return run("--no-spoilers", "--envelope", envelope, *options, **settings)


@contextlib.contextmanager
def empty_folder():
    home = os.getcwd()
    with tempfile.TemporaryDirectory(dir=home) as folder:
        os.chdir(folder)
        yield
        os.chdir(home)


def check_refused(envelope, *options, then=b"", has_note=False, **settings):
    """The run has to fail with a complaint about the envelope, and add no file."""
    names = sorted(os.listdir())
    done = seal(envelope, *options, **settings)
    assert done.returncode == 1 and not done.stdout, done
    assert is_error(done.stderr, about=envelope, then=then, has_note=has_note), done
    assert sorted(os.listdir()) == names, (envelope, os.listdir())


def check_ordinary_files_only():
    os.mkdir("folder")
    os.mkfifo("pipe")
    os.symlink("/dev/null", "link")
    for envelope in ["folder", ".", "pipe", "link", "/dev/null", "/dev/full", "/dev/stderr"]:
        check_refused(envelope)

    screen, terminal = pty.openpty()
    check_refused(os.ttyname(terminal))
    os.close(screen)
    os.close(terminal)


def names_for_one_file():
    """Returns pairs of an envelope and an --out that both lead to derby.wav."""
    os.symlink(".", "here")
    os.symlink("derby.wav", "link")
    names = ["derby.wav", "./derby.wav", "here/derby.wav", os.path.abspath("derby.wav"), "link"]
    return [(name, "derby.wav") for name in names] + [("derby.wav", name) for name in names]


def check_apart_from_old_sound():
    Path("derby.wav").write_bytes(OLD)
    os.link("derby.wav", "hard-link")
    check_refused("derby.wav")
    for envelope, out in [*names_for_one_file(), ("hard-link", "derby.wav")]:
        check_refused(envelope, "--out", out)
    assert Path("derby.wav").read_bytes() == OLD


def check_apart_from_new_sound():
    for envelope, out in names_for_one_file():
        done = seal(envelope, "--out", out)
        assert (done.returncode, done.stdout) == (1, b""), done
        assert is_error(done.stderr, about=envelope, then=AFTER_SOUND), done
        assert Path("derby.wav").read_bytes() == SOUND
        os.remove("derby.wav")


def check_apart_from_streams():
    os.symlink("log", "link")
    for envelope in ["log", "link", "/dev/stdout", "/dev/fd/1"]:
        for out in ["derby.wav", "/dev/stdout"]:
            with open("log", "wb") as log:
                check_refused(envelope, "--out", out, stdout=log)
            assert Path("log").read_bytes() == b""

    for envelope in ["log", "link", "/dev/stderr", "/dev/fd/2"]:
        with open("log", "wb") as log:
            done = seal(envelope, stderr=log)
        assert (done.returncode, done.stdout) == (1, b""), done
        assert is_error(Path("log").read_bytes(), about=envelope)


def check_no_sound_is_sent_in_vain():
    check_refused("missing/bet.txt", "--out", "/dev/stdout")


def check_descriptor_is_left_alone():
    Path("bet.txt").write_bytes(OLD)
    with open("bet.txt", "ab") as file:
        for folder in ["/dev/fd", "/dev/./fd", "/proc/self/fd"]:
            check_refused(f"{folder}/{file.fileno()}", has_note=True, pass_fds=[file.fileno()])
    assert Path("bet.txt").read_bytes() == OLD


def check_stale_envelope():
    seal("bet.txt", check=True)
    done = seal("bet.txt", "-s", "2", "--out", "/dev/stdout", preexec_fn=size_limit(100))
    assert done.returncode == 1 and done.stdout.startswith(b"RIFF"), done.stderr
    assert done.stderr.splitlines(keepends=True) == [
        b'derby: "bet.txt": it\'s too large\n',
        WARNING,
        b"That was race 2, 8 corridors.\n",
    ], done.stderr
    assert Path("bet.txt").read_bytes() == RESULT


def check_envelope_that_is_cut_short():
    Path("bet.txt").write_bytes(OLD)
    check_refused("bet.txt", "--out", "/dev/null", then=AFTER_SOUND, preexec_fn=size_limit(100))
    assert Path("bet.txt").read_bytes() == OLD


def check_player_that_quits():
    Path("bet.txt").write_bytes(OLD)
    with start("--out", "/dev/stdout", "--envelope", "bet.txt") as derby:
        assert derby.stdout.read(4) == b"RIFF"
        assert os.listdir() == ["bet.txt"]
        derby.stdout.close()
        assert derby.wait(timeout=60) == 1
    assert Path("bet.txt").read_bytes() == OLD


def check_runs_at_once():
    races = [["-s", str(seed), "--out", "/dev/null"] for seed in range(6)]
    results = [run(*race, check=True).stdout for race in races]
    runs = [start(*race, "--envelope", "bet.txt", stdout=DEVNULL, stderr=None) for race in races]
    assert [derby.wait(timeout=60) for derby in runs] == [0] * len(runs)
    assert Path("bet.txt").read_bytes() in results and os.listdir() == ["bet.txt"]


def check_link_is_followed():
    os.mkdir("results")
    os.symlink("results/1.txt", "latest")
    for _ in ["new", "replaced"]:
        seal("latest", check=True)
        assert Path("latest").is_symlink() and Path("results/1.txt").read_bytes() == RESULT
        Path("results/1.txt").write_bytes(OLD)


def check_sound_on_standard_output():
    longest = ["-c", "24", "-t", "60", "--form", "boards,stairs", "--out", "/dev/stdout"]
    usual = run(*longest, check=True)
    done = seal("bet.txt", *longest, check=True)
    assert done.stdout == usual.stdout
    assert Path("bet.txt").read_bytes() == usual.stderr
    card = usual.stderr.partition(b"\n\n")[0]
    assert done.stderr == card + b"\nSealed in bet.txt\n\nFor the result, open the envelope.\n"


RESULT = run(check=True).stdout
SOUND = Path("derby.wav").read_bytes()
for check in [
    check_ordinary_files_only,
    check_apart_from_old_sound,
    check_apart_from_new_sound,
    check_apart_from_streams,
    check_no_sound_is_sent_in_vain,
    check_descriptor_is_left_alone,
    check_stale_envelope,
    check_envelope_that_is_cut_short,
    check_player_that_quits,
    check_runs_at_once,
    check_link_is_followed,
    check_sound_on_standard_output,
]:
    with empty_folder():
        check()
