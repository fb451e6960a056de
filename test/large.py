#!/usr/bin/env python3
"""Runs the built program on large records, and compares it with a plain calculation."""
import os
import random
import subprocess
import time
from decimal import Decimal
from fractions import Fraction
from itertools import accumulate

FIRST_SECOND = 1_799_000_000
# Each type's name, channels and target in percent.
TYPES = [("voice", 1, 1), ("conference", 6, 2), ("video", 30, 5)]


def timestamp(second):
    return time.strftime("%Y-%m-%dT%H:%M:%SZ", time.gmtime(FIRST_SECOND + second))


def make_calls(count, span):
    rng = random.Random(1)
    kinds = rng.choices(TYPES, weights=[90, 8, 2], k=count)
    return [(kind, rng.randrange(span), int(rng.expovariate(1 / 180))) for kind in kinds]


def busiest_hour(calls):
    changes = [0] * (max(start + length for _, start, length in calls) + 3601)
    for (_, width, _), start, length in calls:
        changes[start] += width
        changes[start + length] -= width
    used = [0, *accumulate(accumulate(changes))]
    first = min(start for _, start, _ in calls)
    return max(range(first, len(used) - 3600), key=lambda at: used[at + 3600] - used[at])


def smallest_link(calls, hour, number):
    seconds = dict.fromkeys(TYPES, 0)
    for kind, start, length in calls:
        seconds[kind] += len(range(max(start, hour), min(start + length, hour + 3600)))
    loads = [(kind[1], number(seconds[kind]) / 3600) for kind in TYPES]
    weights, total = [number(1)], number(1)
    while True:
        odds = [sum(weights[-width:]) / total for width, _ in loads]
        if all(100 * chance <= target for chance, (_, _, target) in zip(odds, TYPES)):
            return len(weights) - 1, odds
        busy = len(weights)
        inflow = sum(load * width * weights[-width] for width, load in loads if width <= busy)
        weights.append(inflow / busy)
        total += weights[-1]


def check(calls, number):
    with open("types.csv", "w") as file:
        file.write("type,channels,target\n")
        file.writelines(f"{name},{width},{target}%\n" for name, width, target in TYPES)
    with open("calls.csv", "w") as file:
        file.write("type,start,duration\n")
        file.writelines(f"{kind[0]},{timestamp(start)},{length}\n" for kind, start, length in calls)
    command = [os.environ["PROGRAM"], "types.csv", "calls.csv", "--exact"]
    lines = subprocess.check_output(command, text=True).splitlines()

    hour = busiest_hour(calls)
    capacity, odds = smallest_link(calls, hour, number)
    assert lines[0] == f"The busiest hour starts at {timestamp(hour)}.", lines[0]
    assert lines[-5].endswith(f"every target has {capacity:,} channels."), lines[-5]
    for line, chance, (name, _, target) in zip(lines[-3:], odds, TYPES):
        cells = line.split()
        assert cells[:4] == [name, f"{float(chance):.4%}", f"{target}%", "met"], cells[:4]
        if number is Fraction:
            assert cells[4] == str(chance), name


# A month of records, compared to the last digit.
check(make_calls(1_000_000, span=30 * 86_400), Fraction)
# A link of nearly 10,000 channels, for which Python's fractions would be too slow.
check(make_calls(100_000, span=3600), Decimal)
