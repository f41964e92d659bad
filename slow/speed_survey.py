#!/usr/bin/env python3
"""Times a regional survey: 32 stations, 19 million cells and 50,000 events.

Run it in an empty folder with 3 GB free, with the built program's path in PROGRAM. It prints each
command's time and peak memory, and checks that what it writes hasn't changed.
"""
import os
import random
import sys

sys.path.insert(0, os.path.join(os.path.dirname(os.path.abspath(__file__)), "..", "test"))
from support import digest, measure, printed, write_lines

WIDTH = 100_000
rng = random.Random(1)


def box(top, thickness, speed):
    width, length = rng.randint(5000, 25_000), rng.randint(5000, 25_000)
    x, y = rng.randint(0, WIDTH - width), rng.randint(0, WIDTH - length)
    return f"box {x} {y} {top} {x + width} {y + length} {top + thickness} {speed}\n"


def timed(arguments, result, expected):
    cost = measure(arguments)
    print(f"{arguments}: {cost.seconds:.2f} s, {cost.processor_seconds:.2f} s of CPU, "
          f"{cost.megabytes} MB")
    assert digest(result) == expected


def spoiled(line):
    """One pick in twenty is off by up to 2 s."""
    fields = line.split()
    if len(fields) == 3 and rng.randrange(20) == 0:
        return f"{fields[0]} {fields[1]} {float(fields[2]) + rng.uniform(-2, 2):.5f}"
    return line


with open("crust", "w") as file:
    file.write("grid 400 400 120 250\n")
    for top, speed in (0, 3500), (2000, 5600), (9000, 6400), (15_000, 5900), (24_000, 7900):
        file.write(f"layer {top} {speed}\n")
    for _ in range(22):
        file.write(box(rng.randint(2000, 22_000), rng.randint(2000, 8000), rng.randint(4500, 7500)))
    for _ in range(8):
        file.write(box(0, rng.randint(1000, 4000), rng.randint(1800, 3000)))
with open("stations", "w") as file:
    for i in range(32):
        depth = rng.randrange(1000) if i % 4 == 0 else 0
        file.write(f"S{i} {rng.randrange(WIDTH)} {rng.randrange(WIDTH)} {depth}\n")

measure("model crust -o speeds")
timed("times speeds stations -o times", "times", "a918b86929871d95")

measure("simulate times --events 50000 --noise 0.05 --heard 40")
write_lines("arrivals", map(spoiled, printed()))
timed("locate times arrivals", "printed", "9ccb1d1c155b97a3")
timed("locate times arrivals --pick-error 0.05", "printed", "429885427dff7501")
