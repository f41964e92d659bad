#!/usr/bin/env python3
"""Checks that finding bad picks doesn't take a search for each of an event's arrivals."""
import random

from support import measure, printed, write_row_of_times

CELLS = 40
ARRIVALS = 40_000
rng = random.Random(1)


def cost(stations, bad_count, expected):
    """Returns locate's processor time. With no bad picks, the pick error is far too small."""
    grids = [[1 + 1000 * abs(x - home) for x in range(CELLS)] for home in range(CELLS)]
    write_row_of_times([grids[station % CELLS] for station in range(stations)])
    with open("arrivals", "w") as file:
        for event in range(ARRIVALS // stations):
            for station in range(stations):
                late = 10_000_000 * (bad_count - station) if station < bad_count else 0
                time = grids[station % CELLS][event % CELLS] + rng.randrange(100) + late
                file.write(f"E{event} S{station} {time}e-5\n")

    error = "0.001" if bad_count else "0.00001"
    spent = measure(f"-j 1 locate times arrivals --pick-error {error}")
    endings = [line.split()[14:] for line in printed()]
    assert endings == [expected.split()] * (ARRIVALS // stations), endings[0]
    return spent.processor_seconds


# With a search for each arrival, the ratio would be 100.
for bad_count, expected in (3, "edge S0 S1 S2"), (0, "edge,poor"):
    ratio = cost(4000, bad_count, expected) / cost(40, bad_count, expected)
    assert ratio < 20, f"an arrival takes {ratio:.0f} times as long"
