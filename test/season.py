#!/usr/bin/env python3
"""Runs $PROGRAM on a made-up season, and checks its report's numbers against exact fractions.

An argument sets the number of stations, for timing a larger run.
"""
import math
import os
import random
import re
import subprocess
import sys
from collections import Counter, defaultdict
from datetime import datetime, timedelta, timezone
from fractions import Fraction
from functools import cache
from itertools import pairwise

STATIONS = int(sys.argv[1]) if len(sys.argv) > 1 else 100
HOURS = 92 * 24
LEADS = range(0, 241, 24)
WINDOW = 12
THRESHOLD_TENTHS = 3

random.seed(1)


@cache
def timestamp(hour, offset):
    moment = datetime(2026, 3, 1, tzinfo=timezone.utc) + timedelta(hours=hour)
    return moment.astimezone(timezone(timedelta(hours=offset))).isoformat()


def make_gauge(station, lines):
    """Returns the readings that include each hour, as (start, end, tenths).

    Some gauges also have daily totals, which overlap their other readings.
    """
    lengths = random.choice([[1], [1], [1, 24], [3], [6], [6, 24], [24]])
    offset = random.choice([0, 1, -8])
    by_hour = defaultdict(list)
    for length in lengths:
        for start in range(0, HOURS, length):
            if random.random() < 0.005:
                continue
            tenths = None if random.random() < 0.005 else random.choice([0] * 12 + [1, 2, 17])
            amount = "NA" if tenths is None else tenths / 10
            end = start + length
            period = f"{timestamp(start, offset)},{timestamp(end, offset)}"
            lines.append(f"{station},{period},{amount}\n")
            for hour in range(start, end):
                by_hour[hour].append((start, end, tenths))
    return by_hour


def outcome(by_hour, start):
    """Returns 1 for wet, 0 for dry, or the reason for exclusion."""
    end = start + WINDOW
    readings = {reading for hour in range(start, end) for reading in by_hour[hour]}

    # A daily total is longer than a window, so the readings inside one never overlap.
    inside = [
        (last - first, tenths)
        for first, last, tenths in readings
        if start <= first and last <= end and tenths is not None
    ]
    if sum(length for length, _ in inside) == WINDOW:
        return int(sum(tenths for _, tenths in inside) >= THRESHOLD_TENTHS)
    if not all(by_hour[hour] for hour in range(start, end)):
        return "gap"
    if any(tenths is None for _, _, tenths in readings):
        return "missing"
    return "overhang"


def rounded(fraction):
    units = math.floor(fraction * 10000 + Fraction(1, 2))
    return f"{'-' if units < 0 else ''}{abs(units) // 10000}.{abs(units) % 10000:04}"


def plain_table(rows):
    """Returns reliability, resolution and the table's lines. A row is (probability, count, wet)."""
    scored = sum(n for _, n, _ in rows)
    base = Fraction(sum(wet for _, _, wet in rows), scored)
    reliability = sum(n * (p - Fraction(wet, n)) ** 2 for p, n, wet in rows) / scored
    resolution = sum(n * (Fraction(wet, n) - base) ** 2 for _, n, wet in rows) / scored
    lines = [f"{float(p):.2f} {n} {wet} {rounded(Fraction(wet, n))}" for p, n, wet in rows]
    return reliability, resolution, lines


def rows_in(rows, low, high):
    return [row for row in rows if low <= row[0] < high or row[0] == high == 1]


def joined_edges(rows, edges, min_count):
    def is_short(low, high):
        return sum(n for _, n, _ in rows_in(rows, low, high)) < min_count

    kept = [0]
    for edge in edges[1:-1]:
        if not is_short(kept[-1], edge):
            kept.append(edge)
    if len(kept) > 1 and is_short(kept[-1], 1):
        kept.pop()
    return kept + [1]


def binned_table(rows, edges, min_count):
    """Is like plain_table, for these bins."""
    edges = joined_edges(rows, edges, min_count)
    places = next(n for n in range(2, 7) if all(edge * 10**n % 1 == 0 for edge in edges))
    scored = sum(n for _, n, _ in rows)
    base = Fraction(sum(wet for _, _, wet in rows), scored)
    reliability = between = within = 0
    lines = []
    for low, high in pairwise(edges):
        members = rows_in(rows, low, high)
        count, rained = sum(n for _, n, _ in members), sum(wet for _, _, wet in members)
        span = f"{float(low):.{places}f} {float(high):.{places}f}"
        if count == 0:
            lines.append(f"{span} 0 - 0 -")
            continue
        m, f = sum(n * p for p, n, _ in members) / count, Fraction(rained, count)
        lines.append(f"{span} {count} {rounded(m)} {rained} {rounded(f)}")
        reliability += count * (m - f) ** 2 / scored
        between += count * (f - base) ** 2 / scored
        for p, n, wet in members:
            for o, times in [(1, wet), (0, n - wet)]:
                within += times * (2 * (p - m) * (o - f) - (p - m) ** 2) / scored
    lines.append(f"Resolution is {rounded(between)} between bins and {rounded(within)} within them.")
    return reliability, between + within, lines


def expected_lines(lead, tally, table):
    """Returns the lead time's line in the summary, and the lines of its own section."""
    rows = [(Fraction(p, 100), tally[p, 0] + tally[p, 1], tally[p, 1]) for p in range(101)]
    rows = [row for row in rows if row[1] > 0]
    scored = sum(n for _, n, _ in rows)
    base = Fraction(sum(wet for _, _, wet in rows), scored)
    brier = sum(wet * (1 - p) ** 2 + (n - wet) * p**2 for p, n, wet in rows) / scored
    reliability, resolution, section = table(rows)
    scores = " ".join(map(rounded, [brier, reliability, resolution, base * (1 - base)]))
    for reason in ["gap", "missing", "overhang"]:
        count = sum(tally[p, reason] for p in range(101))
        if count > 0:
            section.append(f"Excluded {count} ({reason})")
    return f"{lead}h {scored} {sum(tally.values()) - scored} {scores}", section


def check_report(options, table, more_files=()):
    command = [os.environ["PROGRAM"], "-t", str(THRESHOLD_TENTHS / 10), *options.split()]
    command += ["forecasts.csv", "readings.csv", *more_files]
    report = subprocess.run(command, check=True, stdout=subprocess.PIPE, text=True).stdout

    # The layout and the wording have tests of their own.
    lines = [" ".join(line.split(":")[0].split()) for line in report.splitlines()]
    found = [line for line in lines if re.match(r"\d|Excluded|Resolution", line)]
    summary, sections = zip(*(expected_lines(lead, tallies[lead], table) for lead in LEADS))
    for got, expected in zip(found, list(summary) + sum(sections, []), strict=True):
        if got != expected:
            sys.exit(f"with {options!r}, expected {expected!r}, but got {got!r}")


def even_edges(count):
    return [round(Fraction(at, count), 6) for at in range(count + 1)]


def write_shuffled(name, header, lines):
    random.shuffle(lines)
    with open(name, "w") as file:
        file.write(header + "\n")
        file.writelines(lines)


readings, forecasts, repeats = [], [], []
tallies = {lead: Counter() for lead in LEADS}
for station in range(STATIONS):
    gauge = make_gauge(station, readings)
    for start in range(0, HOURS + 24, 6):
        happened = outcome(gauge, start)
        for lead in LEADS:
            skill = 100 - lead // 3 if happened == 1 else 0
            percent = round(random.triangular(0, 100, skill))
            tallies[lead][percent, happened] += 1
            issued = timestamp(start - lead, 0)
            forecasts.append(f"{station},{issued},{lead},{WINDOW},{percent / 100}\n")
            if start % (30 * 24) < 24:  # Each month's first day is downloaded twice.
                issued = timestamp(start - lead, 1)
                repeats.append(f"{percent}e-2,{WINDOW * 60}m,{lead // 24}d,{issued},{station}\n")

write_shuffled("readings.csv", "station,start,end,amount", readings)
write_shuffled("forecasts.csv", "station,issued,lead,window,probability", forecasts)
write_shuffled("repeats.csv", "probability,window,lead,issued,station", repeats)

check_report("", plain_table)
check_report("--bins 7", lambda rows: binned_table(rows, even_edges(7), 0))
check_report("--bins 100 --min-count 900", lambda rows: binned_table(rows, even_edges(100), 900))
listed = "0,0.001,0.005,0.05,0.3,0.99,1"
listed_edges = [Fraction(edge) for edge in listed.split(",")]
check_report(f"--bins {listed}", lambda rows: binned_table(rows, listed_edges, 0))
check_report("", plain_table, ["repeats.csv"])
check_report(
    "--bins 100 --min-count 900",
    lambda rows: binned_table(rows, even_edges(100), 900),
    ["repeats.csv", "forecasts.csv", "readings.csv"],
)
