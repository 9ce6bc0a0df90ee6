#!/usr/bin/env python3
"""A clock export that stops early leaves many missed shifts, which mustn't slow the program down."""
import os
import subprocess

PEOPLE, DAYS = 3000, 20


def write(name, header, rows):
    with open(name, "w") as file:
        file.writelines(f"{row}\n" for row in [header, *rows])


def shifts(days):
    for badge in range(PEOPLE):
        start, end = [("06:00", "14:00"), ("14:00", "22:00")][badge % 2]
        for day in range(1, days + 1):
            yield badge, f"2027-01-{day:02} {start}", f"2027-01-{day:02} {end}"


def cpu_seconds(days_exported):
    write("punches.csv", "badge,time", (f"{badge},{time}" for badge, *ends in shifts(days_exported) for time in ends))
    before = os.times().children_user
    command = [os.environ["PROGRAM"], "roster.csv", "punches.csv", "--zone", "UTC"]
    report = subprocess.run(command, check=True, capture_output=True, text=True).stdout
    assert report.count("not covered") == PEOPLE * (DAYS - days_exported)
    return os.times().children_user - before


write("roster.csv", "badge,post,start,end", (f"{badge},P{badge // 10},{start},{end}" for badge, start, end in shifts(DAYS)))
whole = cpu_seconds(DAYS)
for days in DAYS // 2, 0:
    took = cpu_seconds(days)
    assert took <= 4 * whole + 0.5, f"{days} days of punches took {took:.1f}s, and all {DAYS} took {whole:.1f}s"
