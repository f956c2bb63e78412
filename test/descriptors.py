#!/usr/bin/env python3
"""Gives the built program's --out every kind of name that leads to an ordinary file.

A descriptor's name has to be refused, and no name may get the file overwritten in place.
"""
import os
from pathlib import Path

from derby import LOST_RACE, is_error, run, size_limit

OLD = b"old\n"


def run_over_old_files(arguments, is_cut_short=False):
    """The shell reads the arguments, so they can set up descriptors."""
    for name in ["s.wav", "bet.txt"]:
        Path(name).write_bytes(OLD)
    return run(in_shell=arguments, preexec_fn=size_limit(100_000) if is_cut_short else None)


def check_refused(out, redirection, is_cut_short):
    done = run_over_old_files(f"--out {out} --envelope bet.txt {redirection}", is_cut_short)
    assert Path("s.wav").read_bytes() == OLD, f"{out} left {os.path.getsize('s.wav')} bytes"
    assert Path("bet.txt").read_bytes() == OLD, out
    assert (done.returncode, done.stdout) == (1, b""), done
    # For a link to a descriptor, Stet's runtime prints a line of its own first.
    error = b"".join(done.stderr.splitlines(keepends=True)[-2:])
    assert is_error(error, about=out, then=LOST_RACE), done


def check_whole_or_not_at_all(out, redirection, is_cut_short):
    """The old file is never written to. Its name gets a whole new one just if the run succeeds."""
    Path("s.wav").touch()
    with open("s.wav", "rb") as old_file:
        done = run_over_old_files(f"--out {out} {redirection}", is_cut_short)
        assert old_file.read() == OLD, f"{out} was overwritten in place"
    assert Path("s.wav").read_bytes() == {0: SOUND, 1: OLD}[done.returncode], done


def check_standard_error(out):
    """The complaint is all that's added to the file."""
    assert run_over_old_files(f"--out {out} 2>>s.wav").returncode == 1
    kept, error = Path("s.wav").read_bytes().split(b"\n", 1)
    assert kept + b"\n" == OLD and is_error(error, about=out, then=LOST_RACE), error


def check_works(arguments):
    done = run_over_old_files(arguments)
    assert done.returncode == 0 and Path("s.wav").read_bytes() == SOUND, done


run("--out", "s.wav", check=True)
SOUND = Path("s.wav").read_bytes()
os.symlink("/dev/fd", "folder-link")
os.symlink("/dev/fd/3", "link")
os.symlink("link", "link-to-link")
os.symlink("s.wav", "plain-link")

for is_cut_short in [False, True]:
    for folder in ["/dev/fd", "/dev/./fd", "//dev//fd", "/dev/shm/../fd", "/proc/self/fd"]:
        for redirection in ["3>>s.wav", "3<s.wav", "3<>s.wav"]:
            check_refused(f"{folder}/3", redirection, is_cut_short)
    for out in ["folder-link/3", "link", "link-to-link"]:
        check_refused(out, "3>>s.wav", is_cut_short)
    for out in ["/dev/stdin", "/dev/fd/0", "/dev/fd/42"]:
        check_refused(out, "<s.wav 42<s.wav", is_cut_short)

    # These lead to the file through its own name, in a folder that may be a descriptor.
    here = os.getcwd()
    for folder in [".", f"/dev/..{here}", "/dev/fd/4", "folder-link/4", "/proc/self/cwd"]:
        for name in ["s.wav", "plain-link"]:
            check_whole_or_not_at_all(f"{folder}/{name}", "4<.", is_cut_short)

for out in ["/dev/stderr", "/dev/fd/2"]:
    check_standard_error(out)

check_works("--out /dev/stdout >s.wav")
check_works("--out /dev/fd/1 >s.wav")
check_works("--out >(cat >s.wav)")
check_works("--out s.wav 3<s.wav")  # Having the file open is no reason to refuse its own name.
