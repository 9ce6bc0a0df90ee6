#!/usr/bin/env python3
"""Makes up a large site where we know what really happened, and sees how much the program recovers.

By hand, give the number of people and of days as arguments.
"""
import csv
import io
import os
import random
import subprocess
import sys
import time
from collections import defaultdict
from datetime import datetime, timedelta

PEOPLE, DAYS = map(int, sys.argv[1:]) if sys.argv[1:] else (2000, 14)
rng = random.Random(1)


def stamp(minute):
    return f"{datetime(2027, 1, 4) + timedelta(minutes=minute):%Y-%m-%d %H:%M}"


def make_roster():
    """Ten people share each post, in three shifts around the clock, five days in seven."""
    return [
        {"owner": badge, "worker": badge, "post": badge // 10, "start": day * 1440 + 360 + badge % 3 * 480}
        for badge in range(PEOPLE)
        for day in range(DAYS)
        if (day + badge) % 7 < 5
    ]


def change_plans(roster):
    """Some neighbors trade shifts on the same day, and some people stay home. Returns the trades."""
    by_day = {(shift["owner"], shift["start"] // 1440): shift for shift in roster}
    trades = []
    for (badge, day), shift in by_day.items():
        other = by_day.get((badge + 1, day))
        if shift["worker"] != badge:
            continue
        if other and other["post"] == shift["post"] and rng.random() < 0.03:
            shift["worker"], other["worker"] = badge + 1, badge
            trades.append((shift, other))
        elif rng.random() < 0.02:
            shift["worker"] = None
    return trades


def work(shift, punches, last_exit):
    """Punches for one shift. Returns its stretches, or None if a punch was forgotten."""
    start = shift["start"]
    times = [start + rng.randint(-10, 4) + (rng.randint(10, 60) if rng.random() < 0.05 else 0)]
    times[0] = max(times[0], last_exit[shift["worker"]] + 8)  # a trade can put shifts back to back
    if rng.random() < 0.5:
        rest = start + rng.randint(180, 300)
        times += [rest, rest + rng.randint(20, 45)]
    times.append(start + 480 + rng.randint(-3, 10))
    last_exit[shift["worker"]] = times[-1]
    made = [minute for minute in times if rng.random() > 0.01]
    for minute in made:
        punches.append((shift["worker"], minute))
        if rng.random() < 0.05:
            punches.append((shift["worker"], minute + rng.randint(0, 2)))
    return list(zip(times[::2], times[1::2])) if made == times else None


def run(*options):
    began = time.monotonic()
    command = [os.environ["PROGRAM"], "roster.csv", "punches.csv", "--zone", "UTC", *options]
    output = subprocess.run(command, check=True, capture_output=True, text=True).stdout
    print(f"{options} took {time.monotonic() - began:.1f}s")
    return output


def rebuilt_stretches(rows):
    """Joins each person's pieces of work, and checks that no two share a minute."""
    stretches = defaultdict(list)
    for row in rows:
        if not row["minutes"]:
            continue
        own = stretches[int(row["badge"])]
        assert not own or own[-1][1] <= row["start"], row
        if own and own[-1][1] == row["start"]:
            own[-1] = (own[-1][0], row["end"])
        else:
            own.append((row["start"], row["end"]))
    return {(badge, *stretch) for badge, own in stretches.items() for stretch in own}


roster = make_roster()
trades = change_plans(roster)
punches = []
last_exit = defaultdict(int)
for shift in sorted(roster, key=lambda shift: shift["start"]):
    shift["stretches"] = work(shift, punches, last_exit) if shift["worker"] is not None else None
rng.shuffle(punches)
with open("roster.csv", "w") as file:
    file.write("badge,post,start,end\n")
    file.writelines(f"{s['owner']},P{s['post']},{stamp(s['start'])},{stamp(s['start'] + 480)}\n" for s in roster)
with open("punches.csv", "w") as file:
    file.write("badge,time\n")
    file.writelines(f"{badge},{stamp(minute)}\n" for badge, minute in punches)

assert f"Clock:   {len(punches):,} punches" in run()
rows = list(csv.DictReader(io.StringIO(run("--timesheet"))))
rebuilt = rebuilt_stretches(rows)

made = {(badge, stamp(minute)) for badge, minute in punches}
assert all((badge, start) in made and (badge, end) in made for badge, start, end in rebuilt)

real = {(s["worker"], stamp(a), stamp(b)) for s in roster for a, b in s["stretches"] or []}
print(f"rebuilt {len(real & rebuilt)} of {len(real)} stretches from fully punched shifts")
assert len(real & rebuilt) >= 0.999 * len(real)

suggested = {(int(r["badge"]), int(r["rostered_badge"])) for r in rows if r["kind"] == "swap"}
clear = {(a["owner"], b["owner"]) for a, b in trades if a["stretches"] and b["stretches"]}
false = {pair for pair in suggested if pair[0] < pair[1]} - {(a["owner"], b["owner"]) for a, b in trades}
print(f"found {len(clear & suggested)} of {len(clear)} pairs who swapped, and {len(false)} who didn't")
# Some can't be told apart: two trades at one post and hour, or a partner who forgot a punch.
assert len(clear & suggested) >= 0.95 * len(clear) and len(false) <= 0.05 * len(clear)
