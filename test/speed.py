#!/usr/bin/env python3
"""Draws records with very wide calls, and checks that no option makes them needlessly slow.

Each limit is a multiple of other work on the same machine, so that it holds on a slow one too.
"""
import random

from timed import run

SPAN = 16 * 3600


def draw_records(rng, wide_target):
    """No two hours have the same loads, and nearly all have wide calls."""
    types = [("voice", 1, 1), ("wide", rng.randrange(300, 700), wide_target)]
    names = ["voice"] * rng.randrange(500, 5000) + ["wide"] * rng.randrange(50, 200)
    return types, [(name, rng.randrange(SPAN), rng.randrange(360)) for name in names]


def check_trunks(rng):
    """A trunk of any size at most triples the work, even if many trunks are passed over."""
    types, calls = draw_records(rng, rng.choice([0.1, 1, 5]))
    limit = 3 * run(types, calls, "--every-hour").work
    voice, (_, width, _) = types
    cases = [(types, rng.randrange(n * width, 2 * n * width)) for n in (1, 2, 4, 8, 16, 32)]
    # Wide calls can fill these trunks and leave nothing for voice.
    cases += [([voice, ("wide", width, 100)], n * width) for n in (1, 3, 12)]
    for listed, trunk in cases:
        work = run(listed, calls, "--every-hour", "--trunk", trunk).work
        assert work <= limit, f"{listed} with --trunk {trunk}: {work:.1f} s is over {limit:.1f}"


for seed in range(3):
    check_trunks(random.Random(seed))
