#!/usr/bin/env python3
"""Checks that floats don't rule out the best cell or misplace a region's rim.

It has up to 200,000 stations, of only a few kinds, so that roundings add up instead of canceling.
"""
import math
import random

from support import quake, write_arrivals, write_row_of_times

CELLS = 20
UNREACHED = 2_000_000_000
rng = random.Random(1)


def any_grid():
    slope, base = rng.choice([1, 100, 10_000]), rng.randrange(UNREACHED >> rng.choice([1, 7, 20]))
    turn = rng.randrange(CELLS)
    return [base + slope * abs(x - turn) + rng.randrange(2) for x in range(CELLS)]


def misfit(kinds, x):
    starts = [(len(stations), time - grid[x]) for stations, grid, time in kinds]
    return (sum(n for n, _ in starts) * sum(n * start * start for n, start in starts)
            - sum(n * start for n, start in starts) ** 2)


for count in [5000, 50_000, 200_000] * 10:
    source, noise = rng.randrange(CELLS), rng.choice([1, 1000, 100_000_000])
    cuts = [0, *sorted(rng.sample(range(1, count), 2)), count]
    kinds = []
    for first, end in zip(cuts, cuts[1:]):
        grid = any_grid()
        kinds.append((range(first, end), grid, grid[source] + rng.randrange(noise)))

    write_row_of_times([grid for stations, grid, _ in kinds for _ in stations])
    write_arrivals(("E", f"S{station}", time / 100_000)
                   for stations, _, time in kinds for station in stations)
    [line] = quake("locate times arrivals")
    assert int(line.split()[1]) // 2 == min(range(CELLS), key=lambda x: misfit(kinds, x)), line

    # Of two pick errors a tick apart, only the greater takes in the middle cell.
    misfits = [misfit(kinds, x) for x in range(CELLS)]
    rim = math.isqrt((misfits[CELLS // 2] - min(misfits)) // (8 * count))
    least = math.isqrt(min(misfits) // (count * (2 * count + 2))) + 1  # Or it's poor.
    if not least <= rim < 10_000_000:
        continue
    for error in rim, rim + 1:
        cells = [x for x in range(CELLS) if misfits[x] - min(misfits) <= 8 * error ** 2 * count]
        [found] = quake(f"locate times arrivals --pick-error={error}e-5")
        box = f"{2 * cells[0]} 0 0 {2 * cells[-1] + 2} 2 2"
        assert found == f"{line} {len(cells)} {box} edge", found
