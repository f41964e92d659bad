#!/usr/bin/env python3
"""Checks that the time it takes to read arrivals grows no faster than their number."""
import random

from support import measure, printed, write_lines, write_row_of_times

STATIONS = 100_000


def cost_of_each(arrivals, counted):
    """Returns locate's processor time for each (event, station) pair, of which so many count."""
    write_lines("arrivals", (f"E{event} S{station} 1.5" for event, station in arrivals))
    cost = measure("-j 1 locate times arrivals")
    assert sum(int(line.split()[-1]) for line in printed()) == counted
    return cost.processor_seconds / len(arrivals)


def heard_by_all(events, stations):
    return [(event, station) for event in range(events) for station in range(stations)]


# With only one cell, the search takes next to no time. No station is in it, so each counts on its
# own.
write_row_of_times([[1]] * STATIONS)
usual = cost_of_each(heard_by_all(10_000, 40), 400_000)
for stations in 4, 1000, 20_000, STATIONS:
    by_event = heard_by_all(4 * STATIONS // stations, stations)
    orders = {
        "by event": by_event,
        "by station": sorted(by_event, key=lambda arrival: -arrival[1]),
        "shuffled": random.Random(1).sample(by_event, len(by_event)),
    }
    for order, arrivals in orders.items():
        ratio = cost_of_each(arrivals, len(arrivals)) / usual
        assert ratio < 15, f"{stations} stations, {order}: an arrival takes {ratio:.0f} times as long"

    # A file that's joined to itself is as long as those, and only half of it counts.
    half = by_event[:len(by_event) // 2]
    ratio = cost_of_each(half + half, len(half)) / usual
    assert ratio < 15, f"{stations} stations, repeated: an arrival takes {ratio:.0f} times as long"

# They're all in it, so each event counts one.
write_row_of_times([[0]] * STATIONS)
ratio = cost_of_each(heard_by_all(4, STATIONS), 4) / usual
assert ratio < 15, f"stations in one cell: an arrival takes {ratio:.0f} times as long"
