#!/usr/bin/env python3
"""Times locate on dense arrays that have bad picks, and checks that its lists haven't changed.

Run it on four cores, in an empty folder with 3 GB free, with the built program's path in PROGRAM.
"""
import hashlib
import os
import subprocess
import time


def quake(arguments, seconds=None):
    command = [os.environ["PROGRAM"], *arguments.split()]
    return subprocess.check_output(command, text=True, timeout=seconds)


def prepare(rock, places):
    with open("rock", "w") as file:
        file.write(rock)
    with open("stations", "w") as file:
        file.writelines(f"S{i} {x} {y} 0\n" for i, (x, y) in enumerate(places))
    quake("model rock -o speeds")
    quake("times speeds stations -o times")


def simulate(options, delays):
    with open("arrivals", "w") as file:
        for line in quake(f"simulate times {options}").splitlines()[1:]:
            event, station, seconds = line.split()
            file.write(f"{event} {station} {float(seconds) + delays.get(station, 0):.5f}\n")


def timed(what, options, most, expected):
    start = time.monotonic()
    found = quake(f"locate times arrivals {options}", most)
    print(f"{what}: {time.monotonic() - start:.1f} s")
    assert hashlib.sha256(found.encode()).hexdigest()[:16] == expected


prepare("grid 100 100 50 5\nlayer 0 3500\n",
        [(6 + 12 * (i % 40), 10 + 20 * (i // 40)) for i in range(1000)])
simulate("--events 50 --noise 0.0005", {"S97": -3600, "S194": -3600, "S291": -3600})
timed("three clocks an hour behind", "", 5, "c5fe64050059e44f")
timed("the same, with a pick error", "--pick-error 0.0005", 5, "b8bfcede3fb34cfd")

CRUST = "grid 40 40 20 500\nlayer 0 3500\nlayer 2000 5600\n"
prepare(CRUST, [(5000 + i, 10_000) for i in range(8000)])
simulate("--events 40 --noise 0.02", {"S77": 3})
timed("8,000 channels, of which one is late", "--pick-error 0.02", 10, "ba2da2c084bb6a75")

prepare(CRUST, [(5000 + 2 * i, 10_000) for i in range(4000)])
simulate("--events 40 --noise 0.02", {})
timed("4,000 channels, and too small a pick error", "--pick-error 0.01", 10, "bc2c47b26fae8ba6")
simulate("--events 40 --noise 0.02", {f"S{i}": 0.3 for i in range(100, 200)})
timed("4,000 channels, of which 100 are late", "--pick-error 0.02", 10, "f1f9be2062349d26")
