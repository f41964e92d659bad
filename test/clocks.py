#!/usr/bin/env python3
"""Checks that a few clocks that are off, by any amount, cost locate little more than good ones."""
import os
import random
import subprocess

STATIONS = 400
rng = random.Random(1)


def quake(arguments):
    """Returns what it prints, and its processor time."""
    with open("printed", "w") as printed:
        child = subprocess.Popen([os.environ["PROGRAM"], *arguments.split()], stdout=printed)
        _, status, usage = os.wait4(child.pid, 0)
    assert status == 0
    with open("printed") as printed:
        return [line.split() for line in printed.readlines()[1:]], usage.ru_utime + usage.ru_stime


def locate(arrivals, options):
    with open("arrivals", "w") as file:
        file.writelines(f"{event} {station} {time:.5f}\n" for event, station, time in arrivals)
    return quake(f"-j 1 locate times arrivals {options}")


with open("rock", "w") as file:
    file.write("grid 64 64 32 5\nlayer 0 3500\n")
with open("stations", "w") as file:
    for i in range(STATIONS):
        file.write(f"S{i} {rng.randrange(320)} {rng.randrange(320)} 0\n")
quake("model rock -o speeds")
quake("times speeds stations -o times")
good = [(event, station, float(time))
        for event, station, time in quake("simulate times --events 100 --noise 0.0005")[0]]

for options in "", "--pick-error 0.0005":
    _, usual = locate(good, options)
    for seconds in 19_999, 3600, 300, 18, 1:
        # The clocks are all behind, all ahead, or each off by its own amount.
        for shares in [-1], [1], [rng.uniform(-0.5, 0.5) for _ in range(5)]:
            wrong = rng.sample(range(STATIONS), rng.randint(1, 5))
            offsets = {f"S{i}": seconds * shares[k % len(shares)] for k, i in enumerate(wrong)}
            bad = [(event, station, time + offsets.get(station, 0)) for event, station, time in good]
            found, cost = locate(bad, options)
            ratio = cost / usual
            assert ratio < 10, f"{offsets} {options}: it takes {ratio:.0f} times as long"

            if options and len(offsets) <= 3:
                without, _ = locate([each for each in good if each[1] not in offsets], options)
                assert [line[:15] for line in found] == without
                assert all(set(line[15:]) == set(offsets) for line in found)
