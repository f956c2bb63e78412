#!/usr/bin/env python3
"""Listens to the built program's WAV files, and checks what it hears against what was printed."""
import array
import cmath
import math
import os
import subprocess
import wave

RATE = 44100
NAMES = {"left": "Chip", "right": "Berg"}
BUCKET_HERTZ = {"left": 730, "right": 1095}


def race(*options):
    """Returns the printed lines, and each ear's samples."""
    command = [os.environ["PROGRAM"], *NAMES.values(), *map(str, options)]
    printed = subprocess.run(command, check=True, capture_output=True, text=True).stdout
    with wave.open("derby.wav") as file:
        assert (file.getnchannels(), file.getsampwidth(), file.getframerate()) == (2, 2, RATE)
        samples = array.array("h", file.readframes(file.getnframes()))
    assert max(max(samples), -min(samples)) == 29000, "the sound clips or is too quiet"
    return printed.splitlines(), {"left": samples[0::2], "right": samples[1::2]}


def dot(a, b):
    return sum(x * y for x, y in zip(a, b))


def end_of_sound(ears):
    """Returns the frame at which the closing silence starts."""
    return max(len(samples.tobytes().rstrip(b"\0")) // 2 for samples in ears.values())


def bucket_ring(samples, hertz):
    """Returns the time and strength of the strongest tone at this pitch that lasts for 0.25 s."""
    block = RATE // 100
    probe = [cmath.exp(2j * math.pi * hertz * i / RATE) for i in range(block)]
    starts = range(len(samples) - 12 * RATE, len(samples) - block, block)
    levels = [abs(dot(samples[at : at + block], probe)) for at in starts]
    strength, at = max((min(levels[i : i + 25]), starts[i]) for i in range(len(levels) - 25))
    return at / RATE, strength


def count_rumbles(ears, tempo):
    """Counts the times that both ears hear the same sound for about a bar.

    A rumble scores about 0.8 and the rest 0.2 at most. A shorter window wouldn't do, since the two
    cubes can share a pitch for a few notes.
    """
    window = RATE * 200 // tempo
    marks = ""
    for at in range(0, len(ears["left"]) - window, window // 4):
        left, right = (samples[at : at + window : 7] for samples in ears.values())
        is_shared = dot(left, right) > 0.5 * math.sqrt(dot(left, left) * dot(right, right))
        marks += "#" if is_shared else " "
    return len(marks.split())


def check(seed, corridors=15, tempo=140, form=None):
    options = ("--seed", seed, "--corridors", corridors, "--tempo", tempo)
    if form:
        options += ("--form", form)
    lines, ears = race(*options)
    end = end_of_sound(ears)
    rings = sorted((*bucket_ring(ears[ear][:end], BUCKET_HERTZ[ear]), ear) for ear in ears)
    (first_time, first_strength, winner), (second_time, second_strength, _) = rings
    assert lines[-1].startswith(f"{NAMES[winner]} wins"), (options, rings, lines[-1])
    assert lines[-1].endswith(f"in the {winner} ear!"), (options, rings, lines[-1])
    assert second_time - first_time > 0.08, (options, rings)
    assert first_strength > 2 * second_strength, (options, rings)
    assert count_rumbles(ears, tempo) == sum("rumbles" in line for line in lines), options
    return winner


if __name__ == "__main__":
    assert {check(seed) for seed in range(6)} == {"left", "right"}
    check(6, corridors=8, tempo=200)  # the shortest race
    check(7, corridors=24, tempo=60)  # the longest
    assert {check(seed, form="boards,stairs") for seed in range(10)} == {"left", "right"}
