#!/usr/bin/env python3
"""Checks that no command of the built program takes more memory for a longer file."""
import filecmp
import hashlib
import os
import random
import struct
import subprocess
import sys

from helpers import HEADER_SIZE, PROGRAM, header, make_survey, read, write

# A child's peak is never below what its parent held when it started, and this script holds several
# times what the program does. So a bare interpreter starts it.
LAUNCHER = """
import os, sys
child = os.fork()
if child == 0:
    os.execv(sys.argv[1], sys.argv[1:])
_, status, usage = os.wait4(child, 0)
print(usage.ru_maxrss * (1 if sys.platform == "darwin" else 1024))
sys.exit(status != 0)
"""

MAX_GROWTH = 1_500_000


def measure(*arguments):
    """Returns what a command printed, and its peak memory in bytes."""
    command = [sys.executable, "-I", "-S", "-c", LAUNCHER, PROGRAM, *arguments]
    *printed, peak = subprocess.check_output(command, text=True).splitlines()
    return "\n".join(printed), int(peak)


def digest(path):
    return hashlib.sha256(read(path)).digest()


def send(name, contents, allowance, is_exact, options):
    """Returns the peak memory of each command."""
    write(name, contents)
    summary, packing = measure("pack", "-o", "archive", "-a", str(allowance), *options, name)
    _, listing = measure("list", "archive")
    _, by_stretch = measure("list", "--by-stretch", "archive")
    _, unpacking = measure("unpack", "archive", "-o", "home")
    passed, passing = measure("unpack", "--resume", "archive", "-o", "home")
    restored = digest(f"home/{name}")
    os.truncate(f"home/{name}", len(contents) - 1)
    finished, finishing = measure("unpack", "--resume", "archive", "-o", "home")
    assert (passed, finished) == (f"{name}: already here", f"{name}: finished")
    assert digest(f"home/{name}") == restored
    assert ("everything is exact" in summary) == is_exact, summary
    assert os.path.getsize("archive") <= allowance
    assert os.path.getsize(f"home/{name}") == len(contents)
    assert filecmp.cmp(name, f"home/{name}", shallow=False) == is_exact
    os.remove(name)
    os.remove(f"home/{name}")
    return {
        "pack": packing,
        "list": listing,
        "list --by-stretch": by_stretch,
        "unpack": unpacking,
        "passing over": passing,
        "finishing": finishing,
    }


def check(name, piece, repeats, allowance, is_exact, options=()):
    """Compares a file of one piece with a file of many. The allowance is for each piece."""
    short = send(f"short-{name}", piece, allowance, is_exact, options)
    long = send(f"long-{name}", piece * repeats, allowance * repeats, is_exact, options)
    for command in short:
        assert long[command] < short[command] + MAX_GROWTH, (name, command, short, long)


make_survey.main(".", lines=1, count=500)
line = read("LINE00.DT1")
rng = random.Random(1)

# The first long line is 46 MB, with an archive of 12 MB. The second has an archive of 6 MB.
check("exact.DT1", line, 80, 170_000, is_exact=True)
check("searched.DT1", line, 60, 100_000, is_exact=False)

# With 300,000 traces, even a number or two that's kept for each of them would show.
shallow = b"".join(header(2) + rng.randbytes(4) for _ in range(4000))
check("shallow.DT1", shallow, 75, 16_000, is_exact=False)

# The errors change at nearly every one of the long line's 16,000 stretches.
heights = [rng.randrange(100, 30_000) for _ in range(125)]
patchy = b"".join(header(2) + struct.pack("<2h", 0, rng.randrange(heights[n // 32])) for n in range(4000))
check("patchy.DT1", patchy, 128, 7_000, is_exact=False, options=["--stretch", "32"])

# Half of these have a bad header, or are just before one, and they're kept exactly.
spoiled = b"".join((bytes(HEADER_SIZE) if n % 4 == 3 else header(2)) + rng.randbytes(4) for n in range(4000))
check("spoiled.DT1", spoiled, 75, 22_000, is_exact=False)

# Other files are carried as they are, and these bytes don't shrink.
check("photo.JPG", rng.randbytes(400_000), 40, 500_000, is_exact=True)

# These shrink so far that a single block restores the whole file.
check("dead.DT1", (header(512) + bytes(1024)) * 500, 40, 10_000, is_exact=True)
check("blank.GPS", bytes(400_000), 40, 10_000, is_exact=True)
