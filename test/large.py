#!/usr/bin/env python3
"""Runs the built program on large records, and compares it with a plain calculation."""
import random
from collections import defaultdict
from decimal import Decimal
from fractions import Fraction
from itertools import accumulate

from harness import run, timestamp

TYPES = [("voice", 1, 1), ("conference", 6, 2), ("video", 30, 5)]
WIDTHS = {name: width for name, width, _ in TYPES}


def make_calls(count, span, mean=180):
    rng = random.Random(1)
    names = rng.choices(list(WIDTHS), weights=[90, 8, 2], k=count)
    return [(name, rng.randrange(span), int(rng.expovariate(1 / mean))) for name in names]


def find_busiest_start(calls):
    changes = [0] * (max(start + length for _, start, length in calls) + 3601)
    for name, start, length in calls:
        changes[start] += WIDTHS[name]
        changes[start + length] -= WIDTHS[name]
    used = [0, *accumulate(accumulate(changes))]
    first = min(start for _, start, _ in calls)
    return max(range(first, len(used) - 3600), key=lambda at: used[at + 3600] - used[at])


def smallest_link(calls, hour, number):
    seconds = dict.fromkeys(WIDTHS, 0)
    for name, start, length in calls:
        seconds[name] += len(range(max(start, hour), min(start + length, hour + 3600)))
    loads = [(width, number(seconds[name]) / 3600) for name, width in WIDTHS.items()]
    weights, total = [number(1)], number(1)
    while True:
        odds = [sum(weights[-width:]) / total for width, _ in loads]
        if all(100 * chance <= target for chance, (_, _, target) in zip(odds, TYPES)):
            return len(weights) - 1, odds
        busy = len(weights)
        inflow = sum(load * width * weights[-width] for width, load in loads if width <= busy)
        weights.append(inflow / busy)
        total += weights[-1]


def check(calls, number):
    lines = run(TYPES, calls, "--exact").lines
    hour = find_busiest_start(calls)
    capacity, odds = smallest_link(calls, hour, number)
    assert lines[0] == f"The busiest hour starts at {timestamp(hour)}.", lines[0]
    assert lines[-5].endswith(f"every target has {capacity:,} channels."), lines[-5]
    for line, chance, (name, _, target) in zip(lines[-3:], odds, TYPES):
        cells = line.split()
        assert cells[:4] == [name, f"{float(chance):.4%}", f"{target}%", "met"], cells[:4]
        if number is Fraction:
            assert cells[4] == str(chance), name


def judged_hours(calls):
    """Maps each judged hour's start to its seconds for each type, earliest first."""
    busiest_start = find_busiest_start(calls)
    hours = defaultdict(lambda: dict.fromkeys(WIDTHS, 0))
    for name, start, length in calls:
        quarter = start - start % 900
        for hour in {busiest_start, *range(quarter - 3600, start + length, 900)}:
            inside = min(start + length, hour + 3600) - max(start, hour)
            if inside > 0:
                hours[hour][name] += inside
    return dict(sorted(hours.items()))


def odds_by_capacity(seconds):
    """Yields each type's odds on links of 0, 1, 2... channels."""
    loads = [(width, seconds[name] / 3600) for name, width in WIDTHS.items()]
    weights, total = [1.0], 1.0
    while True:
        yield [sum(weights[-width:]) / total for width, _ in loads]
        busy = len(weights)
        inflow = sum(load * width * weights[-width] for width, load in loads if width <= busy)
        weights.append(inflow / busy)
        total += weights[-1]


def missed_hours(odds):
    return [
        hour for hour, chances in odds.items()
        if any(100 * chance > target for chance, (_, _, target) in zip(chances, TYPES))
    ]


def outcome_table(odds):
    rows = ["type refused target verdict hours missed worst hour"]
    for i, (name, _, target) in enumerate(TYPES):
        worst = max(odds, key=lambda hour: odds[hour][i])
        missed = sum(100 * chances[i] > target for chances in odds.values())
        verdict = f"missed {missed:,}" if missed else "met 0"
        rows.append(f"{name} {odds[worst][i]:.4%} {target}% {verdict} {timestamp(worst)}")
    return rows


def check_every_hour(calls, too_few, trunk):
    hours = judged_hours(calls)
    links = []
    for odds in zip(*map(odds_by_capacity, hours.values())):
        links.append(dict(zip(hours, odds)))
        if (len(links) - 1) % trunk == 0 and not missed_hours(links[-1]):
            break

    ordered = len(links) - 1
    smallest = next(capacity for capacity, odds in enumerate(links) if not missed_hours(odds))
    count, missed = f"{len(hours):,} hours", len(missed_hours(links[too_few]))
    first_miss = timestamp(missed_hours(links[smallest - 1])[0])
    expected = [
        f"A link of {too_few} channels misses a target in {missed:,} of {count}.",
        *outcome_table(links[too_few]),
        "",
        f"The smallest link that meets every target in all {count} has {smallest} channels.",
        *outcome_table(links[smallest]),
        f"Order {ordered // trunk} trunks of {trunk} channels, for a link of {ordered} channels.",
        "",
        f"One channel fewer first misses a target in the hour that starts at {first_miss}.",
    ]
    options = ["--every-hour", "--capacity", too_few, "--trunk", trunk]
    lines = run(TYPES, calls, *options, piped=True).lines[19:-4]
    assert [" ".join(line.split()) for line in lines] == expected, (lines, expected)


# A month of records, compared to the last digit.
check(make_calls(1_000_000, span=30 * 86_400), Fraction)
# A link of nearly 10,000 channels, for which Python's fractions would be too slow.
check(make_calls(100_000, span=3600), Decimal)
# Every hour of a month, on a link of about 400 channels. Floats do, since no two odds are close.
check_every_hour(make_calls(600_000, span=31 * 86_400, mean=450), too_few=350, trunk=24)
