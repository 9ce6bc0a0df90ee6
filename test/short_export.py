#!/usr/bin/env python3
"""A clock export that stops early leaves many missed shifts, which mustn't slow the program down."""
from helpers import timed_run, write

PEOPLE, DAYS = 3000, 20


def shifts(days):
    for badge in range(PEOPLE):
        start, end = [("06:00", "14:00"), ("14:00", "22:00")][badge % 2]
        for day in range(1, days + 1):
            yield badge, f"2027-01-{day:02} {start}", f"2027-01-{day:02} {end}"


def cpu_seconds(days_exported):
    write("punches.csv", "badge,time", (f"{badge},{time}" for badge, *ends in shifts(days_exported) for time in ends))
    took, report = timed_run()
    assert report.count("not covered") == PEOPLE * (DAYS - days_exported)
    return took


write("roster.csv", "badge,post,start,end", (f"{badge},P{badge // 10},{start},{end}" for badge, start, end in shifts(DAYS)))
whole = cpu_seconds(DAYS)
for days in DAYS // 2, 0:
    took = cpu_seconds(days)
    assert took <= 4 * whole + 0.5, f"{days} days of punches took {took:.1f}s, and all {DAYS} took {whole:.1f}s"
