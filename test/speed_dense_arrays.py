#!/usr/bin/env python3
"""Checks that bad picks on a dense array of any shape cost locate little more than good ones, and
that its time grows no faster than the number of channels."""
import random

from support import measure, prepare, simulate, write_arrivals

rng = random.Random(1)

# Where a channel is, from how far along it is.
LAYOUTS = {
    "cable": lambda along: (2000 + 8000 * along, 6000, 0),
    "slanted cable": lambda along: (1000 + 7000 * along, 2000 + 4000 * along, 0),
    "borehole": lambda along: (3000, 7000, 5000 * along),
    "patch": lambda along: (4000 + 2000 * (40 * along % 1), 4000 + 2000 * along, 0),
}

# The pick error, the share of the channels that are late, and by how much. At least one is.
FAULTS = [(0.02, 0, 3), (0.02, 0, -3600), (0.02, 0.03, 0.3), (0.02, 0.3, 100), (0.01, 0, 0)]


def cost(good, error, late=(), seconds=0):
    write_arrivals(good, {f"S{i}": seconds for i in late})
    return measure(f"-j 1 locate times arrivals --pick-error {error}").processor_seconds


def costs(place, channels):
    """Returns the cost of good picks, and that of each fault."""
    prepare(["grid 24 24 16 500", "layer 0 3500", "layer 2000 5600"],
            [map(int, place(i / channels)) for i in range(channels)])
    good = simulate("--events 12 --noise 0.02")
    faulty = []
    for error, share, seconds in FAULTS:
        first = rng.randrange(channels // 2)
        faulty.append(cost(good, error, range(first, first + 1 + int(share * channels)), seconds))
    return cost(good, 0.02), faulty


for layout, place in LAYOUTS.items():
    _, few = costs(place, 500)
    usual, many = costs(place, 4000)
    for fault, small, large in zip(FAULTS, few, many):
        ratio, growth = large / usual, large / small
        assert ratio < 10, f"{layout} {fault}: it takes {ratio:.0f} times as long as good picks"

        # That's eight times the channels, so the square would be 64.
        assert growth < 32, f"{layout} {fault}: it takes {growth:.0f} times as long as with few"
