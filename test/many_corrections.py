#!/usr/bin/env python3
"""A fortnight for 10,000 people with 5,000 corrections takes only seconds, whoever they're about."""
import csv
from collections import Counter

from helpers import stamp, timed_run, write

PEOPLE, DAYS, CORRECTIONS = 10_000, 14, 5_000


def start_of(badge, day):
    """Neighbors have early and late shifts."""
    return day * 1440 + 360 + badge % 2 * 480


def settle(name, corrections):
    """Checks the time, and that each correction is listed and marks a row. Counts the rows by kind."""
    assert len(corrections) == CORRECTIONS
    rows = (f"{badge},{action},{stamp(minute)},{giver},why" for badge, action, minute, giver in corrections)
    write("corrections.csv", "badge,action,time,from,reason", rows)
    report_took, report = timed_run("--corrections", "corrections.csv")
    sheet_took, sheet = timed_run("--corrections", "corrections.csv", "--timesheet")
    took = max(report_took, sheet_took)
    print(f"{name} took {took:.1f}s")
    assert took <= 10 * plain + 1, f"{name} took {took:.1f}s, and no corrections took {plain:.1f}s"
    listed = report.split("\nCorrections\n")[1].split("\n\n")[0].splitlines()
    assert [row.split()[0] for row in listed] == [f"{line}." for line in range(2, CORRECTIONS + 2)]
    sheet_rows = list(csv.DictReader(sheet.splitlines()))
    assert {int(line) for row in sheet_rows for line in row["corrections"].split()} == set(range(2, CORRECTIONS + 2))
    return Counter(row["kind"] for row in sheet_rows)


# One pair in five has a bad week: a stray tap, two forgotten punches and two days traded.
shifts = [(badge, day) for badge in range(PEOPLE) for day in range(DAYS)]
punches = set()
mends = []
for badge, day in shifts:
    is_traded = badge % 10 < 2 and day in (7, 10)
    start = start_of(badge ^ is_traded, day)
    punches |= {(badge, start), (badge, start + 480)}
for badge in range(0, PEOPLE, 10):
    stray, entry, exit = start_of(badge, 1) + 200, start_of(badge, 3), start_of(badge, 5) + 480
    punches.add((badge, stray))
    punches -= {(badge, entry), (badge, exit)}
    mends += [(badge, "void", stray, ""), (badge, "in", entry, ""), (badge, "out", exit, "")]
    mends += [(badge + 1, "took", start_of(badge, 7), badge), (badge, "no-swap", start_of(badge, 10), "")]

write("roster.csv", "badge,post,start,end", (f"{b},P{b // 2},{stamp(start_of(b, d))},{stamp(start_of(b, d) + 480)}" for b, d in shifts))
write("punches.csv", "badge,time", (f"{badge},{stamp(minute)}" for badge, minute in sorted(punches)))
plain, _ = timed_run()

# Only one side of the first trade is a `took`, so the other side is cover, like both of the second.
pairs = PEOPLE // 10
kinds = settle("every action", mends)
assert kinds == {"own": len(shifts) - 3 * pairs, "cover": 3 * pairs, "void": pairs}, kinds

# Everybody trades on one day and every swap is rejected, so anybody could cover for half the site.
worked = ((badge, start_of(badge ^ (day == 7), day)) for badge, day in shifts)
write("punches.csv", "badge,time", (f"{b},{stamp(start + end)}" for b, start in worked for end in (0, 480)))
kinds = settle("every swap rejected", [(b, "no-swap", start_of(b, 7), "") for b in range(0, PEOPLE, 2)])
assert kinds == {"own": len(shifts) - PEOPLE, "cover": PEOPLE}, kinds

# One person has them all, as flags that can't be paired, and then as stretches.
minutes = range(2, 2 + 4 * CORRECTIONS, 4)
settle("one person's ins", [(2, "in", minute, "") for minute in minutes])
settle("one person's ins and outs", [(2, ("in", "out")[at % 2], minute, "") for at, minute in enumerate(minutes)])
