#!/usr/bin/env python3
"""Checks that floats don't rule out the best cell or misplace a region's rim.

It has up to 200,000 stations, of only a few kinds, so that roundings add up instead of canceling.
"""
import array
import math
import os
import random
import subprocess

CELLS = 20
UNREACHED = 2_000_000_000
rng = random.Random(1)


def any_grid():
    slope, base = rng.choice([1, 100, 10_000]), rng.randrange(UNREACHED >> rng.choice([1, 7, 20]))
    turn = rng.randrange(CELLS)
    return [base + slope * abs(x - turn) + rng.randrange(2) for x in range(CELLS)]


def misfit(kinds, x):
    starts = [(len(stations), time - grid[x]) for stations, grid, time in kinds]
    return (sum(n for n, _ in starts) * sum(n * start * start for n, start in starts)
            - sum(n * start for n, start in starts) ** 2)


for count in [5000, 50_000, 200_000] * 10:
    source, noise = rng.randrange(CELLS), rng.choice([1, 1000, 100_000_000])
    cuts = [0, *sorted(rng.sample(range(1, count), 2)), count]
    kinds = []
    for first, end in zip(cuts, cuts[1:]):
        grid = any_grid()
        kinds.append((range(first, end), grid, grid[source] + rng.randrange(noise)))

    with open("times", "wb") as times, open("arrivals", "w") as arrivals:
        times.write(f"quake-times {CELLS} 1 1 2 {' '.join(map(str, range(count)))}\n".encode())
        for stations, grid, time in kinds:
            times.write(array.array("I", grid).tobytes() * len(stations))
            seconds = f"{time / 100_000:.5f}"
            arrivals.writelines(f"E {station} {seconds}\n" for station in stations)

    found = subprocess.check_output([os.environ["PROGRAM"], "locate", "times", "arrivals"])
    line = found.splitlines()[1]
    assert int(line.split()[1]) // 2 == min(range(CELLS), key=lambda x: misfit(kinds, x)), line

    # Of two pick errors a tick apart, only the greater takes in the middle cell.
    misfits = [misfit(kinds, x) for x in range(CELLS)]
    rim = math.isqrt((misfits[CELLS // 2] - min(misfits)) // (8 * count))
    least = math.isqrt(min(misfits) // (count * (2 * count + 2))) + 1  # Or it's poor.
    if not least <= rim < 10_000_000:
        continue
    for error in rim, rim + 1:
        cells = [x for x in range(CELLS) if misfits[x] - min(misfits) <= 8 * error ** 2 * count]
        found = subprocess.check_output(
            [os.environ["PROGRAM"], "locate", "times", "arrivals", f"--pick-error={error}e-5"])
        assert found.splitlines()[1].decode() == (
            f"{line.decode()} {len(cells)} {2 * cells[0]} 0 0 {2 * cells[-1] + 2} 2 2 edge"), found
