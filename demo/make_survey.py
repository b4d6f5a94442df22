"""Makes up a day's survey over dunes and gravel: python3 make_survey.py FOLDER [LINES [TRACES]]"""
import math
import os
import random
import struct
import sys

SAMPLES = 512
PERIOD = 12  # samples in a cycle of the pulse
FINE = 16  # points in a sample, for layers that lie between samples
SURFACE = 24


def pulse(offset):
    square = (math.pi * offset / PERIOD) ** 2
    return (1 - 2 * square) * math.exp(-square)


def add_pulse(echoes, center, height, fine=1):
    reach = 1.5 * PERIOD * fine
    for at in range(max(0, int(center - reach)), min(len(echoes), int(center + reach))):
        echoes[at] += height * pulse((at - center) / fine)


def ground(rng):
    """Returns the echoes of a tall stack of layers."""
    echoes = [0.0] * (4 * SAMPLES * FINE)
    for _ in range(300):
        add_pulse(echoes, rng.uniform(0, len(echoes)), rng.gauss(0, 0.5), FINE)
    return echoes


def receiver_noise(rng):
    white = [rng.gauss(0, 1) for _ in range(50_000)]
    return [1.5 * (a + b + c) + 1.5 * d for a, b, c, d in zip(white, white[1:], white[2:], white[9:])]


def header(number, mark):
    words = struct.pack("<8f", number + 1, 0.05 * number, SAMPLES, 0, 0, 2, 400, 8)
    gps = struct.pack("<3d", 57.3 + 4e-7 * number, 22.9 + 2e-7 * number, 512.0)
    time_of_day = 28_800 + number // 20
    return words + gps + bytes(36) + struct.pack("<2f28s", time_of_day, bool(mark), mark)


def traces(rng, count):
    layers, noise = ground(rng), receiver_noise(rng)
    gain = [9000 * min(1, max(0, (d - SURFACE) / 20)) * 0.5 ** (d / 48) for d in range(SAMPLES)]

    # The receiver's offset, the antennas' ringing and the direct wave are the same in every trace.
    steady = [-60 + 400 * 0.99**d * math.sin(d / 2.3) for d in range(SAMPLES)]
    add_pulse(steady, SURFACE, 24_000)
    folds = [(rng.uniform(25, 140), rng.uniform(0, 7), rng.uniform(0, 7)) for _ in range(3)]
    boulders = [(rng.uniform(0, count), rng.uniform(80, 400)) for _ in range(count // 150)]
    for number in range(count):
        top = sum(0.7 * span * math.sin(number / span + a) for span, a, _ in folds)
        bottom = sum(0.9 * span * math.sin(number / span + b) for span, _, b in folds) / 3 + top / 1.5
        start, stretch = 1.5 * SAMPLES + top, 1 + (bottom - top) / SAMPLES
        echoes = [layers[int((start + stretch * d) * FINE)] for d in range(SAMPLES)]
        for place, depth in boulders:
            if abs(number - place) < 80:
                height = 1.5 * math.cos((number - place) / 51) ** 2
                add_pulse(echoes, math.hypot(depth, 3 * (number - place)), height)
        coupling, at = rng.gauss(1, 0.01), rng.randrange(len(noise) - SAMPLES)
        rows = zip(steady, gain, echoes, noise[at : at + SAMPLES])
        yield [max(-32768, min(32767, round(coupling * (s + g * e) + n))) for s, g, e, n in rows]


def main(folder, lines=3, count=2000):
    os.makedirs(folder, exist_ok=True)
    for line in range(lines):
        with open(f"{folder}/LINE{line:02}.DT1", "wb") as file:
            for number, trace in enumerate(traces(random.Random(line), count)):
                file.write(header(number, b"flag %d" % number if number % 500 == 250 else b""))
                file.write(struct.pack(f"<{SAMPLES}h", *trace))
        with open(f"{folder}/LINE{line:02}.HD", "w") as file:
            file.write(f"NUMBER OF TRACES   = {count}\nNUMBER OF PTS/TRC  = {SAMPLES}\n")


if __name__ == "__main__":
    main(sys.argv[1], *map(int, sys.argv[2:]))
