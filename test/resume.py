#!/usr/bin/env python3
"""Resumes from a pipe with the built program, on a real disk."""
import os
import stat

from helpers import attempt, read, read_folder, strata, write

# The last name is as long as a disk allows.
DAY = {"first": b"one", "second": b"two", "third": b"three", "n" * 255: b"four"}


def resume(folder):
    """Returns the exit code, and what was said of each file."""
    code, output, _ = attempt("unpack", "--resume", "/dev/stdin", "-o", folder, piped=read("day"), timeout=60)
    return code, [line.split(": ")[1] for line in output.splitlines()]


def check_short_files_are_finished_with_their_permissions():
    os.mkdir("home")
    write("home/first", b"one")
    write("home/second", b"t")
    os.chmod("home/second", 0o400)
    write(f"home/{'n' * 255}", b"")
    assert resume("home") == (0, ["already here", "finished", "restored", "finished"])
    assert read_folder("home") == DAY
    assert stat.S_IMODE(os.stat("home/second").st_mode) == 0o400


def check_a_named_pipe_is_not_taken_for_an_empty_file():
    os.mkdir("piped")
    os.mkfifo("piped/second")
    assert resume("piped") == (2, ["restored"])
    assert stat.S_ISFIFO(os.stat("piped/second").st_mode)


for name, contents in DAY.items():
    write(name, contents)
strata("pack", "-o", "day", *DAY)

check_short_files_are_finished_with_their_permissions()
check_a_named_pipe_is_not_taken_for_an_empty_file()
