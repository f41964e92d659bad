#!/usr/bin/env python3
"""Checks that the time it takes to read arrivals grows no faster than their number."""
import os
import random
import subprocess

STATIONS = 100_000


def cost_of_each(arrivals, counted):
    """Returns locate's processor time for each (event, station) pair, of which so many count."""
    with open("arrivals", "w") as file:
        file.writelines(f"E{event} S{station} 1.5\n" for event, station in arrivals)
    command = [os.environ["PROGRAM"], "-j", "1", "locate", "times", "arrivals"]
    with open("found", "w") as found:
        _, status, usage = os.wait4(subprocess.Popen(command, stdout=found).pid, 0)
    assert status == 0
    with open("found") as found:
        assert sum(int(line.split()[-1]) for line in found.readlines()[1:]) == counted
    return (usage.ru_utime + usage.ru_stime) / len(arrivals)


def heard_by_all(events, stations):
    return [(event, station) for event in range(events) for station in range(stations)]


def write_times(time):
    """With only one cell, the search takes next to no time."""
    with open("times", "wb") as file:
        names = " ".join(f"S{station}" for station in range(STATIONS))
        file.write(f"quake-times 1 1 1 1 {names}\n".encode() + time.to_bytes(4, "little") * STATIONS)


# No station is in that cell, so each counts on its own.
write_times(1)
usual = cost_of_each(heard_by_all(10_000, 40), 400_000)
for stations in 4, 1000, 20_000, STATIONS:
    by_event = heard_by_all(4 * STATIONS // stations, stations)
    orders = {
        "by event": by_event,
        "by station": sorted(by_event, key=lambda arrival: -arrival[1]),
        "shuffled": random.Random(1).sample(by_event, len(by_event)),
    }
    for order, arrivals in orders.items():
        ratio = cost_of_each(arrivals, len(arrivals)) / usual
        assert ratio < 15, f"{stations} stations, {order}: an arrival takes {ratio:.0f} times as long"

    # A file that's joined to itself is as long as those, and only half of it counts.
    half = by_event[:len(by_event) // 2]
    ratio = cost_of_each(half + half, len(half)) / usual
    assert ratio < 15, f"{stations} stations, repeated: an arrival takes {ratio:.0f} times as long"

# They're all in it, so each event counts one.
write_times(0)
ratio = cost_of_each(heard_by_all(4, STATIONS), 4) / usual
assert ratio < 15, f"stations in one cell: an arrival takes {ratio:.0f} times as long"
