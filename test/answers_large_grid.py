#!/usr/bin/env python3
"""Runs every command of the built program on a grid of six million cells."""
import os
import random
import subprocess

from support import PROGRAM, measure, prepare, quake, read_numbers

NX, NY, NZ, SPACING = 251, 253, 97, 200
CELLS = NX * NY * NZ
rng = random.Random(1)
stations = [(rng.randrange(NX), rng.randrange(NY), 0) for _ in range(8)]

prepare([f"grid {NX} {NY} {NZ} {SPACING}",
         "layer 0 3000", "layer 1500 5500", "layer 7000 4800", "layer 14000 7900",
         "box 10000 10000 0 25000 30000 4000 1800"],
        [(x * SPACING, y * SPACING, 0) for x, y, _ in stations])

# A cell's time is the first tick that satisfies the eikonal equation.
speeds, times = read_numbers("speeds", "H"), read_numbers("times", "I")
for _ in range(100_000):
    station, index = rng.randrange(len(stations)), rng.randrange(CELLS)
    cell = (index % NX, index // NX % NY, index // (NX * NY))
    at = station * CELLS + index
    if cell == stations[station]:
        assert times[at] == 0
        continue
    neighbors = [
        min(times[at + step * stride] for step in (-1, 1) if 0 <= position + step < size)
        for position, size, stride in zip(cell, (NX, NY, NZ), (1, NX, NX * NY))]
    crossing = int(SPACING * 100_000 / speeds[index] + 0.5)
    early, exact = (sum(max(t - n, 0) ** 2 for n in neighbors) for t in (times[at] - 1, times[at]))
    assert early < crossing ** 2 <= exact, (station, cell)


def index_and_arrivals(line):
    _, x, y, z, origin = line.split()[:5]
    index = int(x) // SPACING + NX * (int(y) // SPACING + NY * (int(z) // SPACING))
    return index, [round(float(origin) * 100_000) + time for time in times[index::CELLS]]


# An event with exact arrivals is found at its own cell, or at an earlier one that would have given
# the very same arrivals. The slow box has such ties, since all first waves leave through its floor.
measure("simulate times --events 5000 --truth truth")
os.replace("printed", "arrivals")
with open("truth") as file:
    truth = file.read().splitlines()[1:]
found = quake("locate times arrivals")
assert len(truth) == len(found) == 5000
for true_line, line in zip(truth, found):
    true_index, true_arrivals = index_and_arrivals(true_line)
    index, arrivals = index_and_arrivals(line)
    assert arrivals == true_arrivals and index <= true_index, (true_line, line)
    assert line.split()[0] == true_line.split()[0] and line.endswith(" 0.00000 8"), line

# Those with noisy ones get the same answers at any thread count.
measure("simulate times --events 2000 --noise 0.1 --heard 70")
os.replace("printed", "arrivals")
assert quake("-j 1 locate times arrivals") == quake("-j 4 locate times arrivals")

# So do their regions, whether those are a few cells or much of the grid, and their bad picks.
for error in 0.02, 0.1, 0.5:
    arguments = f"locate times arrivals --pick-error {error}"
    assert quake(f"-j 1 {arguments}") == quake(f"-j 4 {arguments}")

# With the greatest pick error, nothing is set aside, and a region is the whole grid.
whole = f" {CELLS} 0 0 0 {NX * SPACING} {NY * SPACING} {NZ * SPACING} edge"
assert quake("locate times arrivals --pick-error 100") == [
    line if "unlocated" in line else line + whole
    for line in quake("locate times arrivals")]

# A second 0 is refused, however far it is from the first. The first station that has one is named.
for station, index, count in (7, CELLS - 1, 1), (5, 0, 1), (2, CELLS // 2, 200_000):
    with open("times", "r+b") as file:
        file.seek(len(file.readline()) + 4 * (station * CELLS + index))
        file.write(bytes(4 * count))
    for arguments in "-j 1 locate times arrivals", "-j 4 locate times arrivals", "simulate times":
        command = [PROGRAM, *arguments.split()]
        result = subprocess.run(command, capture_output=True, text=True)
        assert (result.returncode, result.stdout) == (1, ""), (arguments, station)
        assert f"times: station S{station}'s grid has a time of 0" in result.stderr, result.stderr
