#!/usr/bin/env python3
"""Sends a made-up survey through the built program, and checks what comes home."""
import array
import math
import os
import random
import re
from collections import namedtuple

from helpers import HEADER_SIZE, attempt, make_survey, read, read_folder, strata, write

SAMPLES = make_survey.SAMPLES
TRACE_SIZE = HEADER_SIZE + 2 * SAMPLES

# A day is each file's contents, by its name. DAY is the one in README.md, of 2,000 traces a line.
make_survey.main("small-day", lines=2, count=600)
make_survey.main("day")
SMALL_DAY, DAY = read_folder("small-day"), read_folder("day")

# The checks of damaged or difficult lines send an altered copy of this one.
NAME = "LINE01.DT1"
LINE = DAY[NAME]

# `errors` is as `stated_errors` gives them, and `restored` is the day that came home.
Sent = namedtuple("Sent", "size share errors restored")


# Sending a day


def pack(folder, day, *options):
    """Packs a day into FOLDER/archive, in a new folder. Returns what `attempt` does."""
    os.makedirs(f"{folder}/camp")
    for name, contents in day.items():
        write(f"{folder}/camp/{name}", contents)
    return attempt("pack", "-o", f"{folder}/archive", *options, *(f"{folder}/camp/{name}" for name in day))


def stated_errors(archive):
    """Returns the error that `list --by-stretch` states for each sample of each trace of each file."""
    files = {}
    for line in strata("list", "--by-stretch", archive).splitlines():
        if row := re.fullmatch(r"    samples (\d+)-(\d+): (?:exact|within (\d+))", line):
            assert int(row[1]) == len(errors), line
            errors += [int(row[3] or 0)] * (int(row[2]) + 1 - int(row[1]))
        elif row := re.fullmatch(r"  traces (\d+)-(\d+)", line):
            assert int(row[1]) == len(traces) + 1, line
            errors = []
            traces += [errors] * (int(row[2]) + 1 - int(row[1]))
        else:
            traces = files[line.split(":")[0]] = []
    return files


def expect_faithful(name, recorded, restored, stated):
    """Each sample has to be within its stated error, and every other byte has to be the same."""
    if not any(map(any, stated)):
        assert restored == recorded, name
        return
    assert len(restored) == len(recorded) and len(stated) == len(recorded) // TRACE_SIZE, name
    for trace, errors in enumerate(stated, start=1):
        assert header_of(restored, trace) == header_of(recorded, trace) and len(errors) == SAMPLES, (name, trace)
        samples = zip(samples_of(recorded, trace), samples_of(restored, trace), errors)
        assert all(abs(a - b) <= error for a, b, error in samples), (name, trace)
    rest = len(stated) * TRACE_SIZE
    assert restored[rest:] == recorded[rest:], name


def send(folder, day, allowance=None, error=None):
    """Packs and unpacks a day, and checks that it kept to the allowance and the stated errors."""
    options = (["--allowance", allowance] if allowance else []) + (["--error", error] if error else [])
    code, summary, complaint = pack(folder, day, *options)
    assert code == 0, complaint
    size = os.path.getsize(f"{folder}/archive")
    if allowance:
        assert size <= int(allowance.replace("K", "000")), size

    strata("unpack", f"{folder}/archive", "-o", f"{folder}/home")
    errors, restored = stated_errors(f"{folder}/archive"), read_folder(f"{folder}/home")
    assert restored.keys() == day.keys()
    for name in day:
        expect_faithful(name, day[name], restored[name], errors[name])
    share = re.search(r"at most ([\d.]+)%", summary)
    return Sent(size, share and float(share[1]), errors, restored)


def needed_instead_of(allowance, folder, day):
    """Expects the allowance to be too small, and returns the one that the refusal names."""
    code, _, complaint = pack(folder, day, "-a", allowance)
    assert code == 1 and not os.path.exists(f"{folder}/archive"), (code, complaint)
    return re.search(r"takes ([\d,]+)", complaint)[1].replace(",", "")


def largest_error(sent, traces, samples):
    """That's in the altered line. Each range is its first and last, as `list` prints them."""
    stated = sent.errors[NAME][traces[0] - 1 : traces[1]]
    return max(max(errors[samples[0] : samples[1] + 1]) for errors in stated)


# Reading and altering a line, whose traces count from 1


def start_of(trace):
    return (trace - 1) * TRACE_SIZE


def header_of(line, trace):
    return line[start_of(trace) : start_of(trace) + HEADER_SIZE]


def samples_of(line, trace):
    return array.array("h", line[start_of(trace) + HEADER_SIZE : start_of(trace + 1)])


def altered(line, traces, alter):
    """`alter` is given each of those traces' number and samples, and returns its new samples."""
    result = bytearray(line)
    for trace in traces:
        samples = array.array("h", alter(trace, samples_of(line, trace)))
        result[start_of(trace) + HEADER_SIZE : start_of(trace + 1)] = samples.tobytes()
    return bytes(result)


def with_bursts(line, traces, height, seed):
    rng = random.Random(seed)

    def add_burst(_, samples):
        return [max(-32768, min(32767, x + rng.randint(-height, height))) for x in samples]

    return altered(line, traces, add_burst)


def with_offsets(offset_of):
    def add_offset(trace, samples):
        offset = round(offset_of(trace))
        return [x + offset for x in samples]

    return altered(LINE, range(1, 2001), add_offset)


def faint_from(first):
    """Makes the line's echoes 30 times as faint from this trace on."""
    rng = random.Random(1)
    means = [sum(depth) / 2000 for depth in zip(*(samples_of(LINE, trace) for trace in range(1, 2001)))]

    def fade(_, samples):
        return [round(mean + (x - mean) / 30 + rng.gauss(0, 2)) for x, mean in zip(samples, means)]

    return altered(LINE, range(first, 2001), fade)


# The checks


def check_no_options_lose_nothing_and_limits_save_room():
    exact = send("exact", SMALL_DAY)
    assert exact.errors["LINE00.DT1"] == [[0] * SAMPLES] * 600
    limited = send("limited", SMALL_DAY, error="0:200,128:20,384:2")
    assert limited.errors["LINE00.DT1"] == [[200] * 128 + [20] * 256 + [2] * 128] * 600
    assert limited.size < exact.size


def check_an_allowance_is_filled_and_favors_deep_returns():
    sent = send("fitted", SMALL_DAY, "200K")
    assert sent.size >= 195_000, sent.size
    assert all(trace[64] > 50 * trace[-1] for trace in sent.errors["LINE00.DT1"])


def check_a_pipe_can_be_listed_but_not_by_stretch():
    pack("piped", SMALL_DAY, "--allowance", "200K")
    archive = read("piped/archive")
    assert attempt("list", "/dev/stdin", piped=archive)[:2] == (0, strata("list", "piped/archive"))
    assert attempt("list", "--by-stretch", "/dev/stdin", piped=archive)[:2] == (2, "")


def check_the_readme_example():
    sent = send("demo", DAY, "500K")
    assert sent.size >= 495_000 and sent.share <= 22, (sent.size, sent.share)


def check_a_short_trace_and_the_mark_after_it_are_exact():
    short = LINE[: start_of(1999) + HEADER_SIZE + 2 * 150]
    line = short + make_survey.header(1999, b"well 3") + LINE[-2 * SAMPLES :]
    restored = send("short", {**DAY, NAME: line}, "500K").restored[NAME]
    assert restored[start_of(1999) :] == line[start_of(1999) :]


def check_a_zeroed_trace_and_the_one_before_are_exact():
    line = LINE[: start_of(101)] + bytes(TRACE_SIZE) + LINE[start_of(102) :]
    restored = send("zeroed", {**DAY, NAME: line}, "500K").restored[NAME]
    assert restored[start_of(100) : start_of(102)] == line[start_of(100) : start_of(102)]


def check_zeros_from_a_power_cut_and_the_trace_before_are_exact():
    line = LINE + bytes(4096)
    restored = send("power-cut", {**DAY, NAME: line}, "500K").restored[NAME]
    assert restored[start_of(2000) :] == line[start_of(2000) :]


def check_twenty_bursts_cost_little():
    for height in (2000, 20_000):
        line = with_bursts(LINE, range(51, 2000, 100), height, seed=height)
        send(f"bursts-{height}", {**DAY, NAME: line}, "500K")

        # The clean line takes about 162,000 bytes with these errors.
        alone = send(f"bursts-{height}-alone", {NAME: line}, error="0:216,128:20,256:3,384:1")
        assert alone.size <= 210_000, (height, alone.size)


def check_faint_ground_gets_small_errors():
    sent = send("faint-1201", {NAME: faint_from(1201)}, "150K")
    assert largest_error(sent, traces=(1281, 2000), samples=(96, 127)) <= 13


def check_bursts_do_not_raise_the_errors_of_faint_ground():
    faint = faint_from(801)
    send("faint-801", {NAME: faint}, "200K")
    day = {NAME: with_bursts(faint, range(1, 2001, 4), 2000, seed=1)}
    sent = send("faint-noisy", day, needed_instead_of("400K", "faint-noisy-refused", day))
    assert largest_error(sent, traces=(769, 1024), samples=(96, 127)) <= 7


def check_bursts_do_not_raise_the_errors_of_deep_returns():
    day = {NAME: with_bursts(LINE, range(1, 2001, 4), 2000, seed=1)}
    sent = send("noisy", day, needed_instead_of("330K", "noisy-refused", day))
    assert largest_error(sent, traces=(513, 768), samples=(256, 287)) <= 14


def check_a_drifting_offset_does_not_raise_the_errors():
    sent = send("drift", {NAME: with_offsets(lambda trace: 500 * math.sin(trace / 50))}, "150K")
    assert largest_error(sent, traces=(769, 1024), samples=(448, 479)) <= 2


def check_a_jittering_offset_does_not_raise_the_errors():
    rng = random.Random(1)
    day = {NAME: with_offsets(lambda _: rng.gauss(0, 100))}
    sent = send("jitter", day, needed_instead_of("150K", "jitter-refused", day))
    assert largest_error(sent, traces=(769, 1024), samples=(448, 479)) <= 2


check_no_options_lose_nothing_and_limits_save_room()
check_an_allowance_is_filled_and_favors_deep_returns()
check_a_pipe_can_be_listed_but_not_by_stretch()
check_the_readme_example()
check_a_short_trace_and_the_mark_after_it_are_exact()
check_a_zeroed_trace_and_the_one_before_are_exact()
check_zeros_from_a_power_cut_and_the_trace_before_are_exact()
check_twenty_bursts_cost_little()
check_faint_ground_gets_small_errors()
check_bursts_do_not_raise_the_errors_of_faint_ground()
check_bursts_do_not_raise_the_errors_of_deep_returns()
check_a_drifting_offset_does_not_raise_the_errors()
check_a_jittering_offset_does_not_raise_the_errors()
