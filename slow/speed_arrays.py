#!/usr/bin/env python3
"""Times locate on dense arrays that have bad picks, and checks that its lists haven't changed.

Run it on four cores, in an empty folder with 3 GB free, with the built program's path in PROGRAM.
"""
import os
import sys

sys.path.insert(0, os.path.join(os.path.dirname(os.path.abspath(__file__)), "..", "test"))
from support import digest, measure, prepare, simulate, write_arrivals


def timed(what, options, most_seconds, expected):
    cost = measure(f"locate times arrivals {options}", most_seconds)
    print(f"{what}: {cost.seconds:.1f} s")
    assert digest("printed") == expected


prepare(["grid 100 100 50 5", "layer 0 3500"],
        [(6 + 12 * (i % 40), 10 + 20 * (i // 40), 0) for i in range(1000)])
write_arrivals(simulate("--events 50 --noise 0.0005"),
               {"S97": -3600, "S194": -3600, "S291": -3600})
timed("three clocks an hour behind", "", 5, "c5fe64050059e44f")
timed("the same, with a pick error", "--pick-error 0.0005", 5, "b8bfcede3fb34cfd")

CRUST = ["grid 40 40 20 500", "layer 0 3500", "layer 2000 5600"]
prepare(CRUST, [(5000 + i, 10_000, 0) for i in range(8000)])
write_arrivals(simulate("--events 40 --noise 0.02"), {"S77": 3})
timed("8,000 channels, of which one is late", "--pick-error 0.02", 10, "ba2da2c084bb6a75")

prepare(CRUST, [(5000 + 2 * i, 10_000, 0) for i in range(4000)])
write_arrivals(simulate("--events 40 --noise 0.02"))
timed("4,000 channels, and too small a pick error", "--pick-error 0.01", 10, "bc2c47b26fae8ba6")
write_arrivals(simulate("--events 40 --noise 0.02"), {f"S{i}": 0.3 for i in range(100, 200)})
timed("4,000 channels, of which 100 are late", "--pick-error 0.02", 10, "f1f9be2062349d26")
