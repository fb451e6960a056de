#!/usr/bin/env python3
"""Draws records, and checks that no option makes them needlessly slow.

Each limit is a multiple of other work on the same machine, so that it holds on a slow one too.
"""
import random
import time
from collections import deque
from math import factorial

from harness import run

SPAN = 16 * 3600


def draw_records(rng, wide_target):
    """No two hours have the same loads, and nearly all have wide calls."""
    types = [("voice", 1, 1), ("wide", rng.randrange(300, 700), wide_target)]
    names = ["voice"] * rng.randrange(500, 5000) + ["wide"] * rng.randrange(50, 200)
    return types, [(name, rng.randrange(SPAN), rng.randrange(360)) for name in names]


def check_trunks(rng):
    """A trunk of any size at most triples the work, even if many trunks are passed over."""
    types, calls = draw_records(rng, rng.choice([0.1, 1, 5]))
    limit = 3 * run(types, calls, "--every-hour").work
    voice, (_, width, _) = types
    cases = [(types, rng.randrange(n * width, 2 * n * width)) for n in (1, 2, 4, 8, 16, 32)]
    # Wide calls can fill these trunks and leave nothing for voice.
    cases += [([voice, ("wide", width, 100)], n * width) for n in (1, 3, 12)]
    for listed, trunk in cases:
        work = run(listed, calls, "--every-hour", "--trunk", trunk).work
        assert work <= limit, f"{listed} with --trunk {trunk}: {work:.1f} s is over {limit:.1f}"


def plain_work(types, capacity):
    """Times the exact recurrence in plain Python, with an erlang of each type."""
    started = time.process_time()
    widths = [width for _, width, _ in types]
    total = 3600**capacity * factorial(capacity)
    weights = deque([total], max(widths))
    for busy in range(1, capacity + 1):
        inflow = sum(3600 * width * weights[-width] for width in widths if width <= busy)
        weights.append(inflow // (3600 * busy))
        total += weights[-1]
    return time.process_time() - started


def check_capacity(rng):
    """However wide the calls are, a link takes at most three times a plain calculation's work."""
    for least in (2, 10, 50, 250):
        types = [("voice", 1, 1), ("wide", rng.randrange(least, 5 * least), 100)]
        capacity = rng.randrange(6000, 9000)
        limit = 3 * plain_work(types, capacity)
        work = run(types, [(name, 0, 3600) for name, _, _ in types], "--capacity", capacity).work
        assert work <= limit, f"{types} with -c {capacity}: {work:.1f} s is over {limit:.1f}"


for seed in range(3):
    check_capacity(random.Random(seed))
    check_trunks(random.Random(seed))
