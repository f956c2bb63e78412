#!/usr/bin/env python3
"""Gives the built program's --out the name of a descriptor that leads to an ordinary file."""
import os
import subprocess
from pathlib import Path

OLD = b"old\n"


def run(arguments, is_cut_short=False):
    """Runs a race over an old sound and envelope. The shell sets up the descriptors."""
    for name in ["s.wav", "bet.txt"]:
        Path(name).write_bytes(OLD)
    limit = "trap '' XFSZ; ulimit -f 100; " if is_cut_short else ""
    command = f'{limit}exec "$PROGRAM" Chip Berg -s 1 -c 8 -t 200 {arguments}'
    return subprocess.run(["bash", "-c", command], capture_output=True, timeout=60)


def check_refused(out, redirection, is_cut_short=False):
    done = run(f"--out {out} --envelope bet.txt {redirection}", is_cut_short)
    assert Path("s.wav").read_bytes() == OLD, f"{out} left {os.path.getsize('s.wav')} bytes"
    assert Path("bet.txt").read_bytes() == OLD, out
    assert (done.returncode, done.stdout) == (1, b""), done
    assert f'derby: "{out}"'.encode() in done.stderr, done


check_refused("/dev/fd/3", "3>>s.wav", is_cut_short=True)
check_refused("/dev/stdin", "<s.wav")
