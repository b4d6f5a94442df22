#!/usr/bin/env python3
"""Runs the longest trace through each command of the built program."""
import os
import random

from helpers import header, read, strata, write

SAMPLES = 1 << 20
SILENCE = bytes(2 * SAMPLES)


def noise(seed):
    """Noise over the whole range makes the largest frames that there can be."""
    return random.Random(seed).randbytes(2 * SAMPLES)


def check_the_noisiest_line_comes_back():
    line = b"".join(header(SAMPLES, number=n, position=n) + noise(n) for n in range(3))
    write("deep.DT1", line)
    strata("pack", "-o", "deep.strata", "-a", "8M", "deep.DT1")
    strata("list", "deep.strata")
    strata("list", "--by-stretch", "deep.strata")
    strata("unpack", "deep.strata", "-o", "home")
    assert os.path.getsize("deep.strata") <= 8_000_000
    assert read("home/deep.DT1") == line

    # The first run finishes it, and the second finds that it's already here.
    os.truncate("home/deep.DT1", 5_000_000)
    for _ in range(2):
        strata("unpack", "--resume", "deep.strata", "-o", "home")
        assert read("home/deep.DT1") == line


def check_a_spoiled_line_comes_back():
    """It has a burst in the second trace, a bad header in the fifth, and a short sixth."""
    line = b"".join(
        header(SAMPLES, number=n, position=n, sample_size=0 if n == 4 else 2)
        + (SILENCE if n in (0, 2) else noise(n))
        for n in range(6)
    )[:-1]
    write("spoiled.DT1", line)
    strata("pack", "-o", "spoiled.strata", "spoiled.DT1")
    strata("list", "spoiled.strata")
    strata("unpack", "spoiled.strata", "-o", "home")
    assert read("home/spoiled.DT1") == line


check_the_noisiest_line_comes_back()
check_a_spoiled_line_comes_back()
