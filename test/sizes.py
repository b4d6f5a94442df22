#!/usr/bin/env python3
"""Runs a long line, and the longest trace, through each command of the built program."""
import filecmp
import os
import random
import struct
import sys

sys.path.insert(0, os.path.join(os.path.dirname(os.path.abspath(__file__)), "..", "demo"))
import make_survey


def peak_memory(*arguments):
    """Runs a command, and returns its peak memory in bytes, which includes this script's."""
    program = os.environ["PROGRAM"]
    _, status, usage = os.wait4(os.posix_spawn(program, [program, *arguments], os.environ), 0)
    assert status == 0, arguments
    return usage.ru_maxrss * (1 if sys.platform == "darwin" else 1024)


def send(name, allowance):
    """Returns the most memory that any command took."""
    peaks = [
        peak_memory("pack", "-o", f"{name}.strata", "-a", str(allowance), name),
        peak_memory("list", f"{name}.strata"),
        peak_memory("unpack", f"{name}.strata", "-o", "home"),
    ]
    assert os.path.getsize(f"{name}.strata") <= allowance
    assert os.path.getsize(f"home/{name}") == os.path.getsize(name)
    return max(peaks)


make_survey.main(".", lines=1, count=500)
with open("LINE00.DT1", "rb") as short, open("long.DT1", "wb") as long:
    long.writelines([short.read()] * 80)

# The long line is 46 MB, and its archive 12 MB. Holding either would show. It fits exactly, which
# keeps the search short.
assert send("long.DT1", 13_000_000) < send("LINE00.DT1", 100_000) + 3_000_000

# Noise over the whole range makes the largest frames that there can be.
samples = 1 << 20
with open("deep.DT1", "wb") as file:
    for number in range(3):
        file.write(struct.pack("<6f104x", number, number, samples, 0, 0, 2))
        file.write(random.Random(number).randbytes(2 * samples))
send("deep.DT1", 8_000_000)
assert filecmp.cmp("deep.DT1", "home/deep.DT1", shallow=False)
