#!/usr/bin/env python3
"""Holds whole months with very wide calls to the owner's limits on time, which are for four cores.

    stet build && PROGRAM=tmp/main slow/wide_calls.py
"""
import os
import sys

sys.path.append(os.path.join(sys.path[0], "..", "test"))
from harness import run

STRICT = [("voice", 1, 1), ("wide", 672, 5)]
LOOSE = [("voice", 1, 1), ("wide", 672, 100)]
SHORT_CALLS = [("voice" if i % 10_000 else "wide", 4 * i, 60 + i % 241) for i in range(600_000)]
MONTH_OF_VOICE, HOUR_OF_WIDE = [("voice", 9 * 3600, 2_678_400)], [("wide", 9 * 3600, 3600)]


def check_order(types, calls, trunk, trunks, limit=None):
    """With no limit in seconds, the run may take three times as long as without --trunk."""
    limit = limit or 3 * run(types, calls, "--every-hour").seconds
    ordered = run(types, calls, "--every-hour", "--trunk", trunk)
    print(f"--trunk {trunk} took {ordered.seconds:.1f} s, and may take {limit:.1f}")
    orders = [line.split()[1] for line in ordered.lines if line.startswith("Order ")]
    assert orders == [str(trunks)] * 2, orders
    assert ordered.seconds <= limit


def check_capacity(types, calls, capacity, limit):
    judged = run(types, calls, "--capacity", capacity)
    print(f"--capacity {capacity} took {judged.seconds:.1f} s, and may take {limit:.1f}")
    assert judged.lines[5] == f"A link of {capacity:,} channels meets every target."
    assert judged.seconds <= limit


check_capacity(STRICT, MONTH_OF_VOICE + HOUR_OF_WIDE, capacity=32_256, limit=20)
check_order(STRICT, SHORT_CALLS, trunk=8064, trunks=1)
check_order(STRICT, MONTH_OF_VOICE + HOUR_OF_WIDE, trunk=12_096, trunks=1)
check_order(LOOSE, MONTH_OF_VOICE + HOUR_OF_WIDE * 5, trunk=672, trunks=10, limit=20)
