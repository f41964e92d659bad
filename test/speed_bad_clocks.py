#!/usr/bin/env python3
"""Checks that a few clocks that are off, by any amount, cost locate little more than good ones."""
import random

from support import measure, prepare, printed, simulate, write_arrivals

STATIONS = 400
rng = random.Random(1)


def locate(arrivals, options, offsets={}):
    """Returns each line's fields, and the processor time."""
    write_arrivals(arrivals, offsets)
    cost = measure(f"-j 1 locate times arrivals {options}")
    return [line.split() for line in printed()], cost.processor_seconds


prepare(["grid 64 64 32 5", "layer 0 3500"],
        [(rng.randrange(320), rng.randrange(320), 0) for _ in range(STATIONS)])
good = simulate("--events 100 --noise 0.0005")

for options in "", "--pick-error 0.0005":
    _, usual = locate(good, options)
    for seconds in 19_999, 3600, 300, 18, 1:
        # The clocks are all behind, all ahead, or each off by its own amount.
        for shares in [-1], [1], [rng.uniform(-0.5, 0.5) for _ in range(5)]:
            wrong = rng.sample(range(STATIONS), rng.randint(1, 5))
            offsets = {f"S{i}": seconds * shares[k % len(shares)] for k, i in enumerate(wrong)}
            found, cost = locate(good, options, offsets)
            ratio = cost / usual
            assert ratio < 10, f"{offsets} {options}: it takes {ratio:.0f} times as long"

            if options and len(offsets) <= 3:
                without, _ = locate([each for each in good if each[1] not in offsets], options)
                assert [line[:15] for line in found] == without
                assert all(set(line[15:]) == set(offsets) for line in found)
