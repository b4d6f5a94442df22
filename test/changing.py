#!/usr/bin/env python3
"""Changes a file on a real disk while the built program packs it."""
import os
import signal
import subprocess
import time

from helpers import PROGRAM, make_survey, read, strata, write


def is_under_way():
    """Whether the draft of the archive has some of the long line."""
    return any(entry.name != "day" and entry.stat().st_size > 100_000 for entry in os.scandir("sent"))


def check(name, change):
    """Expects `pack` to name the file that changed, and to leave the earlier archive."""
    write("notes.txt", b"Wadi floor, dry.\n")
    write("BIG.DT1", LINE * 60)
    command = [PROGRAM, "pack", "-o", "sent/day", "notes.txt", "BIG.DT1"]
    with subprocess.Popen(command, stdout=subprocess.PIPE, stderr=subprocess.PIPE, text=True) as packing:
        while not is_under_way():
            assert packing.poll() is None, "it ended before the change"
            time.sleep(0.002)
        packing.send_signal(signal.SIGSTOP)
        try:
            change(name)
        finally:
            packing.send_signal(signal.SIGCONT)
        printed = packing.communicate()
    assert packing.returncode == 2, (name, printed)
    assert printed == ("", f"strata: {name}: it has changed since it was read\n"), printed
    assert os.listdir("sent") == ["day"] and read("sent/day") == EARLIER


make_survey.main("day", lines=2, count=500)
LINE, OTHER = read("day/LINE00.DT1"), read("day/LINE01.DT1")
os.mkdir("sent")
strata("pack", "-o", "sent/day", "day/LINE00.HD")
EARLIER = read("sent/day")

# The line grows as it's read.
check("BIG.DT1", lambda name: write(name, OTHER, "ab"))

# A file grows after it has been packed.
check("notes.txt", lambda name: write(name, b"Line 3 was walked twice.\n", "ab"))

# The line is rewritten at the same size.
check("BIG.DT1", lambda name: write(name, OTHER * 60, "r+b"))
