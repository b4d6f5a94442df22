#!/usr/bin/env python3
"""Resumes from a pipe with the built program, on a real disk."""
import os
import stat
import subprocess

PROGRAM = os.environ["PROGRAM"]

# The last name is as long as a disk allows.
DAY = {"first": b"one", "second": b"two", "third": b"three", "n" * 255: b"four"}


def write(path, contents):
    with open(path, "wb") as file:
        file.write(contents)


def read(path):
    with open(path, "rb") as file:
        return file.read()


def resume(folder):
    command = [PROGRAM, "unpack", "--resume", "/dev/stdin", "-o", folder]
    result = subprocess.run(command, input=read("day"), capture_output=True, timeout=60)
    return result.returncode, [line.split(": ")[1] for line in result.stdout.decode().splitlines()]


for name, contents in DAY.items():
    write(name, contents)
subprocess.run([PROGRAM, "pack", "-o", "day", *DAY], check=True)

os.mkdir("home")
write("home/first", b"one")
write("home/second", b"t")
os.chmod("home/second", 0o400)
write(f"home/{'n' * 255}", b"")
assert resume("home") == (0, ["already here", "finished", "restored", "finished"])
assert {name: read(f"home/{name}") for name in os.listdir("home")} == DAY
assert stat.S_IMODE(os.stat("home/second").st_mode) == 0o400

# A named pipe's size is 0, but it isn't an empty file.
os.mkdir("piped")
os.mkfifo("piped/second")
assert resume("piped") == (2, ["restored"])
assert stat.S_ISFIFO(os.stat("piped/second").st_mode)
