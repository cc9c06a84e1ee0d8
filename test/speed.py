#!/usr/bin/env python3
"""Checks that the time that $PROGRAM takes is in proportion to the rows that it's given.

It compares CPU time per row with that of an easy season, and the time for long windows with that for
short ones, so the machine's speed doesn't matter.
"""
import os
import random
import re
import resource
import subprocess
import sys
from dataclasses import dataclass, replace
from datetime import datetime, timedelta
from functools import cache
from statistics import median

HOUR, DAY = 60, 24 * 60  # Every length is in minutes.
FLAW_AT = 30 * DAY
MOST_TIMES_SLOWER = 6
MOST_FOR_LONG_WINDOWS = 2


@dataclass
class Season:
    days: int = 30
    stations: int = 1
    reading: int = HOUR
    issued_every: int = HOUR
    leads: int = 1  # They're as far apart as the times of issue, so they share windows.
    window: int = HOUR
    probabilities: int = 10
    copies: int = 1  # of each reading
    listings: int = 1  # of each forecast
    has_totals: bool = False  # for each window, beside the readings
    is_shuffled: bool = False
    rain: float = 0.1  # in each minute
    edges: int = 0  # for --bins, whose bins are then joined
    flaw: str = ""  # a gap, missing or overhang, which excludes some windows


# Each has far more of something than the easy one does.
EASY = Season(stations=100)
HARD = [
    Season(reading=1, leads=241, window=DAY),
    Season(reading=1, leads=60, window=DAY, has_totals=True),
    Season(reading=5, stations=3, leads=48, window=DAY, is_shuffled=True),
    Season(days=365, issued_every=DAY, leads=365, window=90 * DAY),
    Season(copies=50, leads=100, window=DAY),
    Season(days=1, listings=5000),
    Season(days=3650),
    Season(days=1, stations=30_000, reading=DAY, window=DAY),
    Season(days=1, leads=5000),
    Season(stations=100, probabilities=1_000_000),
    # These windows are dry, though no reading is 0. Beside totals, each is searched for rain.
    Season(reading=1, leads=60, window=DAY, has_totals=True, rain=0.000001),
    Season(days=90, reading=1, issued_every=30 * DAY, window=30 * DAY, rain=0.000001),
    Season(days=90, reading=1, issued_every=30 * DAY, window=30 * DAY, has_totals=True, rain=1e-6),
    Season(copies=50, leads=100, window=DAY, rain=0.000001),
    Season(copies=50, leads=100, window=DAY, has_totals=True, rain=0.000001),
    Season(stations=100, probabilities=1_000_000, edges=10_001),
    Season(days=1, leads=5000, edges=101),
]

# Each is compared with the same readings under one-hour windows.
LONG_WINDOWS = [
    Season(days=365, reading=1, window=3 * DAY),
    Season(days=365, reading=1, window=30 * DAY),
] + [
    # Readings that don't overlap, with every outcome that they can give.
    replace(shape, days=60, reading=1, issued_every=20, window=20 * DAY)
    for shape in [
        Season(rain=0),
        Season(rain=0.000001),
        Season(flaw="gap"),
        Season(flaw="missing"),
        Season(flaw="overhang"),
        Season(flaw="missing", copies=2, is_shuffled=True),
    ]
]


@cache
def timestamp(minute):
    return (datetime(2026, 3, 1) + timedelta(minutes=minute)).strftime("%Y-%m-%dT%H:%MZ")


def window_starts(season):
    return range(0, season.days * DAY - season.window + 1, season.issued_every)


def reading_rows(season):
    periods = [(start, season.reading) for start in range(0, season.days * DAY, season.reading)]
    if season.has_totals:
        periods += [(start, season.window) for start in window_starts(season)]
    for station in range(season.stations):
        for start, length in periods * season.copies:
            amount = round(length * season.rain, 6)
            if season.flaw == "missing" and start == FLAW_AT:
                amount = "NA"
            if season.flaw in ("gap", "overhang") and start == FLAW_AT:
                continue
            if season.flaw == "overhang" and start + length == FLAW_AT:
                length *= 2
            yield f"{station},{timestamp(start)},{timestamp(start + length)},{amount}\n"


def forecast_rows(season):
    """Yields forecasts that can all be scored, unless the season has a flaw."""
    for station in range(season.stations):
        for start in window_starts(season):
            for lead in range(0, season.leads * season.issued_every, season.issued_every):
                chance = random.randrange(season.probabilities) / season.probabilities
                row = f"{station},{timestamp(start - lead)},{lead}m,{season.window}m,{chance}\n"
                yield from [row] * season.listings


def write(name, header, rows, is_shuffled):
    if is_shuffled:
        random.shuffle(rows)
    with open(name, "w") as file:
        file.write(header + "\n")
        file.writelines(rows)


def write_readings(season):
    rows = list(reading_rows(season))
    write("readings.csv", "station,start,end,amount", rows, season.is_shuffled)
    return len(rows)


def write_forecasts(season, name):
    rows = list(forecast_rows(season))
    write(name, "station,issued,lead,window,probability", rows, season.is_shuffled)
    return len(rows)


def cpu_seconds(season, forecasts):
    command = [os.environ["PROGRAM"], "-t", "0.2", forecasts, "readings.csv"]
    if season.edges > 0:
        edges = ",".join(str(at / (season.edges - 1)) for at in range(season.edges))
        command += ["--bins", edges, "--min-count", "10"]
    before = resource.getrusage(resource.RUSAGE_CHILDREN)
    report = subprocess.run(command, check=True, stdout=subprocess.PIPE, text=True).stdout
    after = resource.getrusage(resource.RUSAGE_CHILDREN)
    assert re.findall(r"\nExcluded \S+ \((\w+)\)", report) == season.flaw.split()
    return after.ru_utime + after.ru_stime - before.ru_utime - before.ru_stime


def seconds_per_row(season):
    rows = write_readings(season) + write_forecasts(season, "forecasts.csv")
    return min(cpu_seconds(season, "forecasts.csv") for _ in range(2)) / rows


def long_window_slowdown(season):
    short = replace(season, window=HOUR)
    write_readings(season)
    write_forecasts(season, "long.csv")
    write_forecasts(short, "short.csv")
    return median(cpu_seconds(season, "long.csv") / cpu_seconds(short, "short.csv") for _ in range(5))


random.seed(1)
easy = seconds_per_row(EASY)
slowdowns = [seconds_per_row(season) / easy for season in HARD]
for season, times in zip(HARD, slowdowns):
    print(f"{times:.1f} times as long for each row: {season}")
long_slowdowns = [long_window_slowdown(season) for season in LONG_WINDOWS]
for season, times in zip(LONG_WINDOWS, long_slowdowns):
    print(f"{times:.1f} times as long as with one-hour windows: {season}")
sys.exit(max(slowdowns) > MOST_TIMES_SLOWER or max(long_slowdowns) > MOST_FOR_LONG_WINDOWS)
