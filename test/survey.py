#!/usr/bin/env python3
"""Sends a made-up survey through the built program, and checks what comes home."""
import array
import math
import os
import random
import re
import subprocess

from helpers import HEADER_SIZE, PROGRAM, make_survey, read, strata

SAMPLES = make_survey.SAMPLES
TRACE_SIZE = HEADER_SIZE + 2 * SAMPLES


def stated_errors(archive):
    """Returns the error that `list --by-stretch` states for each sample of each trace of each file."""
    files = {}
    for line in strata("list", "--by-stretch", archive).splitlines():
        if row := re.fullmatch(r"    samples (\d+)-(\d+): (?:exact|within (\d+))", line):
            assert int(row[1]) == len(errors), line
            errors += [int(row[3] or 0)] * (int(row[2]) + 1 - int(row[1]))
        elif row := re.fullmatch(r"  traces (\d+)-(\d+)", line):
            assert int(row[1]) == len(traces) + 1, line
            errors = []
            traces += [errors] * (int(row[2]) + 1 - int(row[1]))
        else:
            traces = files[line.split(":")[0]] = []
    return files


def send(name, *options, names=None):
    """Checks the round trip, and returns the archive's size, the share and the first line's errors."""
    names = names or sorted(os.listdir("day"))
    summary = strata("pack", "-o", name, *options, *(f"day/{each}" for each in names))
    strata("unpack", name, "-o", f"{name}.home")
    stated = stated_errors(name)
    assert sorted(os.listdir(f"{name}.home")) == names
    for each in names:
        recorded, restored = read(f"day/{each}"), read(f"{name}.home/{each}")
        if not any(map(any, stated[each])):
            assert restored == recorded, each
            continue
        assert len(restored) == len(recorded) and len(stated[each]) == len(recorded) // TRACE_SIZE, each
        for number, errors in enumerate(stated[each]):
            at = number * TRACE_SIZE
            assert restored[at : at + 128] == recorded[at : at + 128] and len(errors) == SAMPLES, (each, at)
            traces = (array.array("h", data[at + 128 : at + TRACE_SIZE]) for data in (recorded, restored))
            assert all(abs(a - b) <= error for a, b, error in zip(*traces, errors)), (each, at)
        assert restored[at + TRACE_SIZE :] == recorded[at + TRACE_SIZE :], each
    share = re.search(r"at most ([\d.]+)%", summary)
    return os.path.getsize(name), share and float(share[1]), stated[names[0]]


make_survey.main("day", lines=2, count=600)

exact_size, _, errors = send("exact")
assert errors == [[0] * SAMPLES] * 600

size, _, errors = send("limited", "--error", "0:200,128:20,384:2")
assert errors == [[200] * 128 + [20] * 256 + [2] * 128] * 600
assert size < exact_size

size, _, errors = send("fitted", "--allowance", "200K")
assert 195_000 <= size <= 200_000, size
assert all(trace[64] > 50 * trace[-1] for trace in errors), errors

# A pipe can be listed, but not by stretch, which has to read it twice.
for options, code in ([], 0), (["--by-stretch"], 2):
    command = [PROGRAM, "list", *options, "/dev/stdin"]
    piped = subprocess.run(command, input=read("fitted"), capture_output=True)
    assert (piped.returncode, piped.stdout.decode()) == (code, "" if code else strata("list", "fitted"))

make_survey.main("day")
size, share, _ = send("demo", "--allowance", "500K")
assert 495_000 <= size <= 500_000 and share <= 22, (size, share)

# The rest alters one line of that day.
LINE = read("day/LINE01.DT1")


def start_of(trace):
    return (trace - 1) * TRACE_SIZE


def send_spoiled(name, line):
    """Fits the day into 500K with this as its second line, and returns what comes home of that."""
    with open("day/LINE01.DT1", "wb") as file:
        file.write(line)
    size, _, _ = send(name, "--allowance", "500K")
    assert size <= 500_000, size
    return read(f"{name}.home/LINE01.DT1")


line = LINE[: start_of(1999) + 128 + 2 * 150] + make_survey.header(1999, b"well 3") + LINE[-2 * SAMPLES :]
assert send_spoiled("short", line)[start_of(1999) :] == line[start_of(1999) :]

line = LINE[: start_of(101)] + bytes(TRACE_SIZE) + LINE[start_of(102) :]
assert send_spoiled("zeroed", line)[start_of(100) : start_of(102)] == line[start_of(100) : start_of(102)]

line = LINE + bytes(4096)
assert send_spoiled("power-cut", line)[start_of(2000) :] == line[start_of(2000) :]


def with_bursts(line, traces, height, seed):
    rng, samples = random.Random(seed), array.array("h", line)
    for trace in traces:
        for at in range((start_of(trace) + 128) // 2, start_of(trace + 1) // 2):
            samples[at] = max(-32768, min(32767, samples[at] + rng.randint(-height, height)))
    return samples.tobytes()


# The clean line takes about 162,000 bytes with these errors.
for height in (2000, 20_000):
    send_spoiled(f"bursts-{height}", with_bursts(LINE, range(51, 2000, 100), height, seed=height))
    strata("pack", "-o", "line", "--error", "0:216,128:20,256:3,384:1", "day/LINE01.DT1")
    assert os.path.getsize("line") <= 210_000, (height, os.path.getsize("line"))


def faint_from(first):
    """Makes the line's echoes 30 times as faint from this trace on."""
    rng, line = random.Random(1), bytearray(LINE[: start_of(first)])
    traces = [array.array("h", LINE[at + 128 : at + TRACE_SIZE]) for at in range(0, len(LINE), TRACE_SIZE)]
    means = [sum(depth) / len(traces) for depth in zip(*traces)]
    for number in range(first, len(traces) + 1):
        faint = [mean + (x - mean) / 30 + rng.gauss(0, 2) for x, mean in zip(traces[number - 1], means)]
        line += LINE[start_of(number) : start_of(number) + 128] + array.array("h", map(round, faint)).tobytes()
    return bytes(line)


def send_alone(name, line, allowance):
    """Returns the line's stated errors."""
    with open("day/LINE01.DT1", "wb") as file:
        file.write(line)
    size, _, errors = send(name, "--allowance", str(allowance), names=["LINE01.DT1"])
    assert size <= allowance, size
    return errors


def send_after_refusal(name, line, allowance):
    """Expects the allowance to be too small, and sends the line in the size that's named instead."""
    with open("day/LINE01.DT1", "wb") as file:
        file.write(line)
    command = [PROGRAM, "pack", "-o", name, "-a", str(allowance), "day/LINE01.DT1"]
    refused = subprocess.run(command, capture_output=True, text=True)
    assert refused.returncode == 1 and not os.path.exists(name), refused
    return send_alone(name, line, int(re.search(r"takes ([\d,]+)", refused.stderr)[1].replace(",", "")))


def largest(errors, traces, samples):
    """Each range is its first and last, as `list` prints them."""
    return max(max(trace[samples[0] : samples[1] + 1]) for trace in errors[traces[0] - 1 : traces[1]])


assert largest(send_alone("faint-1201", faint_from(1201), 150_000), (1281, 2000), (96, 127)) <= 13
FAINT = faint_from(801)
send_alone("faint-801", FAINT, 200_000)

# These allowances could only be met by giving up the clean traces' faint returns.
EVERY_FOURTH = range(1, 2001, 4)
errors = send_after_refusal("faint-noisy", with_bursts(FAINT, EVERY_FOURTH, 2000, seed=1), 400_000)
assert largest(errors, (769, 1024), (96, 127)) <= 7
errors = send_after_refusal("noisy", with_bursts(LINE, EVERY_FOURTH, 2000, seed=1), 330_000)
assert largest(errors, (513, 768), (256, 287)) <= 14


def with_offsets(offset_of):
    samples = array.array("h", LINE)
    for trace in range(1, 2001):
        offset = round(offset_of(trace))
        for at in range((start_of(trace) + 128) // 2, start_of(trace + 1) // 2):
            samples[at] += offset
    return samples.tobytes()


errors = send_alone("drift", with_offsets(lambda trace: 500 * math.sin(trace / 50)), 150_000)
assert largest(errors, (769, 1024), (448, 479)) <= 2
jitter = random.Random(1)
errors = send_after_refusal("jitter", with_offsets(lambda _: jitter.gauss(0, 100)), 150_000)
assert largest(errors, (769, 1024), (448, 479)) <= 2
