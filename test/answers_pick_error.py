#!/usr/bin/env python3
"""Compares locate --pick-error with trying every cell, at several thread counts.

The tests in src/ aren't optimized and have one thread, so this is the check that has both.
"""
import random

from support import prepare, quake, read_numbers, write_lines

NX, NY, NZ, SPACING = 67, 19, 9, 500
CELLS = NX * NY * NZ
STATIONS = 300
rng = random.Random(1)

homes = [(rng.randrange(NX), rng.randrange(NY)) for _ in range(STATIONS)]
prepare([f"grid {NX} {NY} {NZ} {SPACING}", "layer 0 3000", "layer 2000 6000",
         "box 5000 2000 0 15000 7000 2500 1000"],
        [(x * SPACING, y * SPACING, 0) for x, y in homes])
times = read_numbers("times", "I")
grids = [times[station * CELLS:(station + 1) * CELLS] for station in range(STATIONS)]


def write_events(events):
    write_lines("arrivals", (f"E{i} S{station} {time}e-5"
                             for i, picks in enumerate(events) for station, time in picks.items()))


def sums(picks):
    """Returns each cell's sum of starts, and of their squares."""
    starts = list(zip(*([time - t for t in grids[station]] for station, time in picks.items())))
    return [(sum(cell), sum(start * start for start in cell)) for cell in starts]


def less(all_sums, station, time):
    return [(total - (time - t), squares - (time - t) ** 2)
            for (total, squares), t in zip(all_sums, grids[station])]


def misfits(all_sums, count):
    return [count * squares - total * total for total, squares in all_sums]


def appraise(picks, error):
    """Returns the picks that are kept, and the end of the event's line."""
    def is_poor():
        return min(misfits(left, len(kept))) > len(kept) * (2 * len(kept) + 2) * error ** 2

    kept, left, aside = dict(picks), sums(picks), []
    while is_poor() and len(aside) < 3:
        choices = [
            (min(misfits(less(left, station, time), len(kept) - 1)), station)
            for station, time in kept.items()
            if len({homes[other] for other in kept if other != station}) >= 5]
        if not choices:
            break
        _, worst = min(choices)
        left = less(left, worst, kept.pop(worst))
        aside.append(f"S{worst}")
    poor = is_poor()
    if poor:
        kept, left, aside = picks, sums(picks), []

    each = misfits(left, len(kept))
    most = min(each) + 8 * error ** 2 * len(kept)
    cells = [(i % NX, i // NX % NY, i // (NX * NY)) for i in range(CELLS) if each[i] <= most]
    box = [min(axis) for axis in zip(*cells)] + [max(axis) + 1 for axis in zip(*cells)]
    edge = any(x in (0, NX - 1) or y in (0, NY - 1) or z == NZ - 1 for x, y, z in cells)
    flags = ",".join(["edge"] * edge + ["poor"] * poor) or "-"
    return kept, " ".join(map(str, [len(cells), *(at * SPACING for at in box), flags, *aside]))


def any_event(count, bad_count, error):
    source = rng.randrange(CELLS)
    picks = {station: grids[station][source] + round(rng.gauss(0, error))
             for station in rng.sample(range(STATIONS), count)}
    for station in rng.sample(list(picks), bad_count):
        picks[station] += rng.choice([-1, 1]) * rng.choice([3 * count * error, 360_000_000])
    return picks


for error, counts in (2000, [5, 6, 9, 17, 40, 300]), (10, [7, 20]), (60_000, [5, 8, 33]):
    events = [any_event(count, bad_count, error)
              for count in counts for bad_count in (range(5) if count < 300 else [2])]
    kept, endings = zip(*(appraise(picks, error) for picks in events))

    # The start of a line is what locate gives for the arrivals that are kept.
    write_events(kept)
    starts = quake("locate times arrivals")
    write_events(events)
    for threads in 1, 2, 3, 16:
        found = quake(f"-j {threads} locate times arrivals --pick-error {error}e-5")
        for line, start, ending in zip(found, starts, endings, strict=True):
            assert line == f"{start} {ending}", (threads, line, start, ending)
