#!/usr/bin/env python3
"""Checks that finding bad picks doesn't take a search for each of an event's arrivals."""
import array
import os
import random
import subprocess

CELLS = 40
ARRIVALS = 40_000
rng = random.Random(1)


def cost(stations, bad_count, expected):
    """Returns locate's processor time. With no bad picks, the pick error is far too small."""
    grids = [[1 + 1000 * abs(x - home) for x in range(CELLS)] for home in range(CELLS)]
    with open("times", "wb") as file:
        file.write(f"quake-times {CELLS} 1 1 2 {' '.join(map(str, range(stations)))}\n".encode())
        for station in range(stations):
            file.write(array.array("I", grids[station % CELLS]))
    with open("arrivals", "w") as file:
        for event in range(ARRIVALS // stations):
            for station in range(stations):
                late = 10_000_000 * (bad_count - station) if station < bad_count else 0
                time = grids[station % CELLS][event % CELLS] + rng.randrange(100) + late
                file.write(f"E{event} {station} {time}e-5\n")

    error = "0.001" if bad_count else "0.00001"
    command = [os.environ["PROGRAM"], *f"-j 1 locate times arrivals --pick-error {error}".split()]
    with open("found", "w") as found:
        _, status, usage = os.wait4(subprocess.Popen(command, stdout=found).pid, 0)
    assert status == 0
    with open("found") as found:
        endings = [line.split()[14:] for line in found.readlines()[1:]]
    assert endings == [expected.split()] * (ARRIVALS // stations), endings[0]
    return usage.ru_utime + usage.ru_stime


# With a search for each arrival, the ratio would be 100.
for bad_count, expected in (3, "edge 0 1 2"), (0, "edge,poor"):
    ratio = cost(4000, bad_count, expected) / cost(40, bad_count, expected)
    assert ratio < 20, f"an arrival takes {ratio:.0f} times as long"
