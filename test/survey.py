#!/usr/bin/env python3
"""Sends a made-up survey through the built program, and checks what comes home."""
import array
import os
import random
import re
import subprocess
import sys

sys.path.insert(0, os.path.join(os.path.dirname(os.path.abspath(__file__)), "..", "demo"))
import make_survey

SAMPLES = make_survey.SAMPLES
TRACE_SIZE = 128 + 2 * SAMPLES


def strata(*arguments):
    command = [os.environ["PROGRAM"], *arguments]
    return subprocess.run(command, check=True, stdout=subprocess.PIPE, text=True).stdout


def read(path):
    with open(path, "rb") as file:
        return file.read()


def stated_errors(archive):
    """Returns the error that `list` states for each sample of each file."""
    files = {}
    for line in strata("list", archive).splitlines():
        if row := re.fullmatch(r"  samples (\d+)-(\d+): (?:exact|within (\d+))", line):
            assert int(row[1]) == len(errors), line
            errors += [int(row[3] or 0)] * (int(row[2]) + 1 - int(row[1]))
        else:
            errors = files[line.split(":")[0]] = []
    return files


def send(name, *options):
    """Checks the round trip, and returns the archive's size and the first line's errors."""
    names = sorted(os.listdir("day"))
    strata("pack", "-o", name, *options, *(f"day/{each}" for each in names))
    strata("unpack", name, "-o", f"{name}.home")
    stated = stated_errors(name)
    assert sorted(os.listdir(f"{name}.home")) == names
    for each in names:
        recorded, restored = read(f"day/{each}"), read(f"{name}.home/{each}")
        if not any(stated[each]):
            assert restored == recorded, each
            continue
        assert len(restored) == len(recorded) and len(stated[each]) == SAMPLES, each
        for at in range(0, len(recorded), TRACE_SIZE):
            assert restored[at : at + 128] == recorded[at : at + 128], (each, at)
            traces = (array.array("h", data[at + 128 : at + TRACE_SIZE]) for data in (recorded, restored))
            assert all(abs(a - b) <= error for a, b, error in zip(*traces, stated[each])), (each, at)
    return os.path.getsize(name), stated["LINE00.DT1"]


make_survey.main("day", lines=2, count=600)

exact_size, errors = send("exact")
assert errors == [0] * SAMPLES

size, errors = send("limited", "--error", "0:200,128:20,384:2")
assert errors == [200] * 128 + [20] * 256 + [2] * 128
assert size < exact_size

size, errors = send("fitted", "--allowance", "200K")
assert 195_000 <= size <= 200_000, size
assert errors[64] > 50 * errors[-1], errors

# The rest spoils one line of the demo's whole day.
make_survey.main("day")
LINE = read("day/LINE01.DT1")


def start_of(trace):
    return (trace - 1) * TRACE_SIZE


def send_spoiled(name, line):
    """Fits the day into 500K with this as its second line, and returns what comes home of that."""
    with open("day/LINE01.DT1", "wb") as file:
        file.write(line)
    size, _ = send(name, "--allowance", "500K")
    assert size <= 500_000, size
    return read(f"{name}.home/LINE01.DT1")


line = LINE[: start_of(1999) + 128 + 2 * 150] + make_survey.header(1999, b"well 3") + LINE[-2 * SAMPLES :]
assert send_spoiled("short", line)[start_of(1999) :] == line[start_of(1999) :]

line = LINE[: start_of(101)] + bytes(TRACE_SIZE) + LINE[start_of(102) :]
assert send_spoiled("zeroed", line)[start_of(100) : start_of(102)] == line[start_of(100) : start_of(102)]

line = LINE + bytes(4096)
assert send_spoiled("power-cut", line)[start_of(2000) :] == line[start_of(2000) :]


def with_bursts(height):
    rng, samples = random.Random(height), array.array("h", LINE)
    for trace in range(51, 2000, 100):
        for at in range((start_of(trace) + 128) // 2, start_of(trace + 1) // 2):
            samples[at] = max(-32768, min(32767, samples[at] + rng.randint(-height, height)))
    return samples.tobytes()


# The clean line takes about 162,000 bytes with these errors.
for height in (2000, 20_000):
    send_spoiled(f"bursts-{height}", with_bursts(height))
    strata("pack", "-o", "line", "--error", "0:216,128:20,256:3,384:1", "day/LINE01.DT1")
    assert os.path.getsize("line") <= 210_000, (height, os.path.getsize("line"))
