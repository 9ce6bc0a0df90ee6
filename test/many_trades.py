#!/usr/bin/env python3
"""A fortnight for 10,000 people takes only seconds, however many trade shifts or are cut off in one."""
from collections import Counter

from helpers import stamp, timed_run, write

PEOPLE, DAYS = 10_000, 14


def run(hours, traded_days=(), post_size=10, days_off=(), cut_hour=None):
    """Neighbors have one of the two lists of hours each. Returns the CPU time, and counts the rows by kind."""
    exported = range(cut_hour * 60, (DAYS - 1) * 1440 + cut_hour * 60) if cut_hour else range((DAYS + 1) * 1440)
    roster, punches = [], []
    for badge in range(PEOPLE):
        for day in set(range(DAYS)) - set(days_off):
            due = [day * 1440 + hour * 60 for hour in hours[badge % 2]]
            for start, end in zip(due[::2], due[1::2]):
                roster.append(f"{badge},P{badge // post_size},{stamp(start)},{stamp(end)}")
            worked = (day * 1440 + hour * 60 for hour in hours[(badge + (day in traded_days)) % 2])
            punches += (f"{badge},{stamp(minute)}" for minute in worked if minute in exported)
    write("roster.csv", "badge,post,start,end", roster)
    write("punches.csv", "badge,time", punches)
    took, sheet = timed_run("--timesheet")
    return took, Counter(row.split(",")[2] for row in sheet.splitlines()[1:])


def check(name, expected, *args, **options):
    took, kinds = run(*args, **options)
    print(f"{name} took {took:.1f}s")
    assert kinds == expected, (name, kinds)
    assert took <= 10 * plain + 1, f"{name} took {took:.1f}s, and no trades took {plain:.1f}s"


EARLY_AND_LATE = (6, 14), (14, 22)
DAYS_AND_NIGHTS = (7, 19), (19, 31)
BROKEN_NIGHTS = (9, 17), (19, 25, 26, 31)
OVERLAPPING = (8, 16), (14, 22)
plain, _ = run(EARLY_AND_LATE)

two_days_traded = {"swap": PEOPLE * 2, "own": PEOPLE * (DAYS - 2)}
for post_size in 1, PEOPLE:
    check(f"swaps with {post_size} to a post", two_days_traded, EARLY_AND_LATE, (3, 4), post_size)

# With a day off on either side of the trade, nobody works 24 hours in a row.
nights_traded = {"swap": PEOPLE * 2, "own": PEOPLE * (DAYS - 4)}
for post_size in 1, 10, PEOPLE:
    check(f"days for nights with {post_size} to a post", nights_traded, DAYS_AND_NIGHTS, (3, 4), post_size, (2, 5))

# Each night is two shifts, so half of those are swaps and the rest are cover.
broken_traded = {"swap": PEOPLE * 4, "cover": PEOPLE * 2, "own": PEOPLE // 2 * 3 * (DAYS - 6)}
for post_size in 2, 10:
    check(f"a rostered break with {post_size} to a post", broken_traded, BROKEN_NIGHTS, range(3, 7), post_size, (2, 7))

# Every day worker has a flag at each end, and another reading that nobody's matches.
half = PEOPLE // 2
cut_at_noon = {"own": half * (2 * DAYS - 3), "missing entry": half, "missing exit": half}
check("an export cut at noon", cut_at_noon, DAYS_AND_NIGHTS, cut_hour=12)

# The most swaps that the rule can find: everybody's other reading has a match (see README.md's limits).
nights = PEOPLE * (DAYS - 1)
check("an export cut where shifts overlap", {"swap": nights, "unscheduled": nights}, OVERLAPPING, cut_hour=15)
