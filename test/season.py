#!/usr/bin/env python3
"""Runs $PROGRAM on a made-up season, and checks its report's numbers against exact fractions.

An argument sets the number of stations, for timing a larger run.
"""
import os
import random
import re
import subprocess
import sys
from collections import Counter
from datetime import datetime, timedelta, timezone
from fractions import Fraction
from functools import cache

STATIONS = int(sys.argv[1]) if len(sys.argv) > 1 else 100
HOURS = 92 * 24
LEADS = range(0, 241, 24)
WINDOW = 12
THRESHOLD_TENTHS = 3

random.seed(1)


@cache
def timestamp(hour, offset):
    moment = datetime(2026, 3, 1, tzinfo=timezone.utc) + timedelta(hours=hour)
    return moment.astimezone(timezone(timedelta(hours=offset))).isoformat()


def make_gauge(station, lines):
    """Returns each listed hour's reading as (start, end, tenths). None of them overlap."""
    length = random.choice([1, 1, 1, 3, 6, 24])
    offset = random.choice([0, 1, -8])
    by_hour = {}
    for start in range(0, HOURS, length):
        if random.random() < 0.005:
            continue
        tenths = None if random.random() < 0.005 else random.choice([0] * 12 + [1, 2, 17])
        amount = "NA" if tenths is None else tenths / 10
        end = start + length
        lines.append(f"{station},{timestamp(start, offset)},{timestamp(end, offset)},{amount}\n")
        by_hour.update((hour, (start, end, tenths)) for hour in range(start, end))
    return by_hour


def outcome(by_hour, start):
    """Returns 1 for wet, 0 for dry, or the reason for exclusion."""
    readings = {by_hour.get(hour) for hour in range(start, start + WINDOW)}
    if None in readings:
        return "gap"
    if any(tenths is None for _, _, tenths in readings):
        return "missing"
    if any(first < start or last > start + WINDOW for first, last, _ in readings):
        return "overhang"
    return int(sum(tenths for _, _, tenths in readings) >= THRESHOLD_TENTHS)


def rounded(fraction):
    units = int(fraction * 10000 + Fraction(1, 2))
    return f"{units // 10000}.{units % 10000:04}"


def expected_lines(lead, tally):
    """Returns the lead time's line in the summary, and the lines of its own section."""
    rows = [(Fraction(p, 100), tally[p, 0] + tally[p, 1], tally[p, 1]) for p in range(101)]
    rows = [row for row in rows if row[1] > 0]
    scored = sum(n for _, n, _ in rows)
    base = Fraction(sum(wet for _, _, wet in rows), scored)
    brier = sum(wet * (1 - p) ** 2 + (n - wet) * p**2 for p, n, wet in rows) / scored
    reliability = sum(n * (p - Fraction(wet, n)) ** 2 for p, n, wet in rows) / scored
    resolution = sum(n * (Fraction(wet, n) - base) ** 2 for _, n, wet in rows) / scored
    scores = " ".join(map(rounded, [brier, reliability, resolution, base * (1 - base)]))
    section = [f"{float(p):.2f} {n} {wet} {rounded(Fraction(wet, n))}" for p, n, wet in rows]
    for reason in ["gap", "missing", "overhang"]:
        count = sum(tally[p, reason] for p in range(101))
        if count > 0:
            section.append(f"Excluded {count} ({reason})")
    return f"{lead}h {scored} {sum(tally.values()) - scored} {scores}", section


def write_shuffled(name, header, lines):
    random.shuffle(lines)
    with open(name, "w") as file:
        file.write(header + "\n")
        file.writelines(lines)


readings, forecasts = [], []
tallies = {lead: Counter() for lead in LEADS}
for station in range(STATIONS):
    gauge = make_gauge(station, readings)
    for start in range(0, HOURS + 24, 6):
        happened = outcome(gauge, start)
        for lead in LEADS:
            skill = 100 - lead // 3 if happened == 1 else 0
            percent = round(random.triangular(0, 100, skill))
            tallies[lead][percent, happened] += 1
            issued = timestamp(start - lead, 0)
            forecasts.append(f"{station},{issued},{lead},{WINDOW},{percent / 100}\n")

write_shuffled("readings.csv", "station,start,end,amount", readings)
write_shuffled("forecasts.csv", "station,issued,lead,window,probability", forecasts)
command = [os.environ["PROGRAM"], "-t", str(THRESHOLD_TENTHS / 10), "forecasts.csv", "readings.csv"]
report = subprocess.run(command, check=True, stdout=subprocess.PIPE, text=True).stdout

# The layout and the wording have tests of their own.
lines = [" ".join(line.split(":")[0].split()) for line in report.splitlines()]
found = [line for line in lines if re.match(r"\d|Excluded", line)]
summary, sections = zip(*(expected_lines(lead, tallies[lead]) for lead in LEADS))
for got, expected in zip(found, list(summary) + sum(sections, []), strict=True):
    if got != expected:
        sys.exit(f"expected {expected!r}, but got {got!r}")
