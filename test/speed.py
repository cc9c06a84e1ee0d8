#!/usr/bin/env python3
"""Checks that the time that $PROGRAM takes is in proportion to the rows that it's given.

It compares CPU time per row with that of an easy season, so the machine's speed doesn't matter.
"""
import os
import resource
import subprocess
import sys
from dataclasses import dataclass
from datetime import datetime, timedelta
from functools import cache

HOUR, DAY = 60, 24 * 60  # Every length is in minutes.
MOST_TIMES_SLOWER = 6


@dataclass
class Season:
    days: int = 30
    stations: int = 1
    reading: int = HOUR
    issued_every: int = HOUR
    leads: int = 1  # They're as far apart as the times of issue, so they share windows.
    window: int = HOUR


@cache
def timestamp(minute):
    return (datetime(2026, 3, 1) + timedelta(minutes=minute)).strftime("%Y-%m-%dT%H:%MZ")


def reading_rows(season):
    for station in range(season.stations):
        for start in range(0, season.days * DAY, season.reading):
            yield f"{station},{timestamp(start)},{timestamp(start + season.reading)},0.1\n"


def forecast_rows(season):
    """Yields forecasts that can all be scored."""
    for station in range(season.stations):
        for start in range(0, season.days * DAY - season.window + 1, season.issued_every):
            for lead in range(0, season.leads * season.issued_every, season.issued_every):
                yield f"{station},{timestamp(start - lead)},{lead}m,{season.window}m,0.3\n"


def write(name, header, rows):
    rows = list(rows)
    with open(name, "w") as file:
        file.write(header + "\n")
        file.writelines(rows)
    return len(rows)


def cpu_seconds():
    command = [os.environ["PROGRAM"], "-t", "0.2", "forecasts.csv", "readings.csv"]
    before = resource.getrusage(resource.RUSAGE_CHILDREN)
    report = subprocess.run(command, check=True, stdout=subprocess.PIPE, text=True).stdout
    after = resource.getrusage(resource.RUSAGE_CHILDREN)
    assert "\nExcluded" not in report
    return after.ru_utime + after.ru_stime - before.ru_utime - before.ru_stime


def seconds_per_row(season):
    rows = write("readings.csv", "station,start,end,amount", reading_rows(season))
    rows += write("forecasts.csv", "station,issued,lead,window,probability", forecast_rows(season))
    return min(cpu_seconds() for _ in range(2)) / rows


easy = seconds_per_row(Season(stations=100))
season = Season(reading=1, leads=241, window=DAY)
times = seconds_per_row(season) / easy
if times > MOST_TIMES_SLOWER:
    sys.exit(f"{season} took {times:.0f} times as long for each row")
