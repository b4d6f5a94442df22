#!/usr/bin/env python3
"""Runs the longest trace through each command of the built program."""
import filecmp
import os
import random
import struct
import subprocess


def strata(*arguments):
    subprocess.run([os.environ["PROGRAM"], *arguments], check=True)


# Noise over the whole range makes the largest frames that there can be.
samples = 1 << 20
with open("deep.DT1", "wb") as file:
    for number in range(3):
        file.write(struct.pack("<6f104x", number, number, samples, 0, 0, 2))
        file.write(random.Random(number).randbytes(2 * samples))

strata("pack", "-o", "deep.strata", "-a", "8M", "deep.DT1")
strata("list", "deep.strata")
strata("list", "--by-stretch", "deep.strata")
strata("unpack", "deep.strata", "-o", "home")
assert os.path.getsize("deep.strata") <= 8_000_000
assert filecmp.cmp("deep.DT1", "home/deep.DT1", shallow=False)

os.truncate("home/deep.DT1", 5_000_000)
for _ in range(2):
    strata("unpack", "--resume", "deep.strata", "-o", "home")
    assert filecmp.cmp("deep.DT1", "home/deep.DT1", shallow=False)

# The same length, with a burst in the second trace, a bad header in the fifth, and a short sixth.
with open("spoiled.DT1", "wb") as file:
    for number in range(6):
        file.write(struct.pack("<6f104x", number, number, samples, 0, 0, 0 if number == 4 else 2))
        file.write(bytes(2 * samples) if number in (0, 2) else random.Random(number).randbytes(2 * samples))
    file.truncate(file.tell() - 1)

strata("pack", "-o", "spoiled.strata", "spoiled.DT1")
strata("list", "spoiled.strata")
strata("unpack", "spoiled.strata", "-o", "home")
assert filecmp.cmp("spoiled.DT1", "home/spoiled.DT1", shallow=False)
