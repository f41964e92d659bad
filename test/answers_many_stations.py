#!/usr/bin/env python3
"""Locates events that up to 400 stations heard, and compares that with trying every cell.

The tests in src/ aren't optimized, so this is the check that runs the real vector code.
"""
import random

from support import prepare, quake, read_numbers, write_arrivals

NX, NY, NZ, SPACING = 35, 19, 9, 1000
CELLS = NX * NY * NZ
STATIONS = 400
rng = random.Random(1)

prepare([f"grid {NX} {NY} {NZ} {SPACING}", "layer 0 3000", "layer 3000 6000",
         "box 5000 5000 0 15000 12000 4000 300"],
        [(rng.randrange(NX * SPACING), rng.randrange(NY * SPACING), 0) for _ in range(STATIONS)])
times = read_numbers("times", "I")

events = []
for count in 4, 12, 50, 150, 400:
    for noise in 1, 5000, 500_000, 1_900_000_000:
        source = rng.randrange(CELLS)
        events.append([
            (station, times[station * CELLS + source] + rng.randrange(noise))
            for station in rng.sample(range(STATIONS), count)])

    # A few of the clocks are off by the same amount.
    for offset in 100_000, -1_800_000, 360_000_000, -1_900_000_000:
        source, wrong = rng.randrange(CELLS), rng.randint(1, 3)
        events.append([
            (station, times[station * CELLS + source] + rng.randrange(5000) + offset * (i < wrong))
            for i, station in enumerate(rng.sample(range(STATIONS), count))])
write_arrivals((f"E{i}", f"S{station}", time / 100_000)
               for i, picks in enumerate(events) for station, time in picks)


def misfit(picks, index):
    starts = [time - times[station * CELLS + index] for station, time in picks]
    return len(starts) * sum(start * start for start in starts) - sum(starts) ** 2


found = quake("locate times arrivals")
assert len(found) == len(events)
for picks, line in zip(events, found):
    x, y, z = (int(field) // SPACING for field in line.split()[1:4])
    assert x + NX * (y + NY * z) == min(range(CELLS), key=lambda index: misfit(picks, index)), line
