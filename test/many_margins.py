#!/usr/bin/env python3
"""A fortnight for 10,000 people who all come a little early and go a little late, under --margin."""
import csv
from collections import Counter

from helpers import timed_run, write

PEOPLE, DAYS, MARGIN = 10_000, 14, 15

roster, punches, ends = [], [], []
for badge in range(PEOPLE):
    for day in range(1, DAYS + 1):
        date, early, late = f"2027-01-{day:02}", 1 + (badge + day) % 17, 1 + badge * day % 19
        roster.append(f"{badge},P{badge // 10},{date} 09:00,17:00")
        punches += [f"{badge},{date} 08:{60 - early}", f"{badge},{date} 17:{late:02}"]
        ends += [early, late]
write("roster.csv", "badge,post,start,end", roster)
write("punches.csv", "badge,time", punches)
over = [minutes for minutes in ends if minutes > MARGIN]

plain, _ = timed_run()
report_took, report = timed_run("--margin", str(MARGIN))
sheet_took, sheet = timed_run("--margin", str(MARGIN), "--timesheet")
took = max(report_took, sheet_took)
print(f"a margin took {took:.1f}s, and none took {plain:.1f}s")
assert took <= 4 * plain + 1

assert len(report.split("\nUnscheduled work\n")[1].split("\n\n")[0].splitlines()) == len(over)
rows, minutes = Counter(), Counter()
for row in csv.DictReader(sheet.splitlines()):
    rows[row["kind"]] += 1
    minutes[row["kind"]] += int(row["minutes"])
assert rows == {"own": len(roster), "unscheduled": len(over)}, rows
assert minutes == {"own": 480 * len(roster) + sum(ends) - sum(over), "unscheduled": sum(over)}, minutes
