#!/usr/bin/env python3
"""Makes up a large site where we know what really happened, and sees how much the program recovers.

By hand, give the number of people and of days as arguments.
"""
import csv
import io
import random
import re
import sys
from collections import defaultdict

from helpers import stamp, timed_run, write

PEOPLE, DAYS = map(int, sys.argv[1:]) if sys.argv[1:] else (2000, 14)
AS_IN_REPORT = "%a %-d %b %H:%M"
rng = random.Random(1)


def make_roster():
    """Ten people share each post, in three shifts around the clock, five days in seven."""
    return [
        {"owner": badge, "worker": badge, "post": badge // 10, "start": day * 1440 + 360 + badge % 3 * 480}
        for badge in range(PEOPLE)
        for day in range(DAYS)
        if (day + badge) % 7 < 5
    ]


def change_plans(roster):
    """Some neighbors trade shifts on the same day, and some people stay home. Returns the trades."""
    by_day = {(shift["owner"], shift["start"] // 1440): shift for shift in roster}
    trades = []
    for (badge, day), shift in by_day.items():
        other = by_day.get((badge + 1, day))
        if shift["worker"] != badge:
            continue
        if other and other["post"] == shift["post"] and rng.random() < 0.03:
            shift["worker"], other["worker"] = badge + 1, badge
            trades.append((shift, other))
        elif rng.random() < 0.02:
            shift["worker"] = None
    return trades


def work(shift, punches, last_exit):
    """Punches for one shift, and notes in it when the worker came and went, and what was punched."""
    start = shift["start"]
    times = [start + rng.randint(-10, 4) + (rng.randint(10, 60) if rng.random() < 0.05 else 0)]
    times[0] = max(times[0], last_exit[shift["worker"]] + 8)  # a trade can put shifts back to back
    if rng.random() < 0.5:
        rest = start + rng.randint(180, 300)
        times += [rest, rest + rng.randint(20, 45)]
    times.append(start + 480 + rng.randint(-3, 10))
    last_exit[shift["worker"]] = times[-1]
    made = [minute for minute in times if rng.random() > 0.01]
    shift.update(times=times, made=made, forgotten=len(times) - len(made), doubled=[])
    shift["stretches"] = list(zip(times[::2], times[1::2])) if made == times else None
    for minute in made:
        punches.append((shift["worker"], minute))
        if rng.random() < 0.05:
            punches.append((shift["worker"], minute + rng.randint(0, 2)))
            shift["doubled"].append(minute)


def run(*options):
    took, output = timed_run(*options, timeout=None)  # by hand, the site can be any size
    print(f"{options} took {took:.1f}s")
    return output


def rebuilt_stretches(rows):
    """Joins each person's pieces of work, and checks that no two share a minute."""
    stretches = defaultdict(list)
    for row in rows:
        if not row["minutes"]:
            continue
        own = stretches[int(row["badge"])]
        assert not own or own[-1][1] <= row["start"], row
        if own and own[-1][1] == row["start"]:
            own[-1] = (own[-1][0], row["end"])
        else:
            own.append((row["start"], row["end"]))
    return {(badge, *stretch) for badge, own in stretches.items() for stretch in own}


def punches_of(shifts):
    return {(shift["worker"], stamp(minute)) for shift in shifts for minute in shift["made"]}


def within_a_day(shift):
    """The shifts that this one's worker worked within a day of it, including itself."""
    return [other for other in worked_by[shift["worker"]] if abs(other["start"] - shift["start"]) <= 1440]


def is_routine(shift):
    """Whether its worker kept to the roster for a day on either side, which leaves little to guess."""
    return all(other["owner"] == other["worker"] for other in within_a_day(shift))


def could_hide_a_punch(shifts):
    """Two forgotten punches can cancel out, and so can one and a double tap at the edge of one's own shift."""
    edges = [s["start"] + offset for s in shifts if s["owner"] == s["worker"] for offset in (0, 480)]
    has_edge_tap = any(abs(tap - edge) <= 30 for s in shifts for tap in s["doubled"] for edge in edges)
    return has_edge_tap or sum(s["forgotten"] for s in shifts) > 1


def printed_lapses(report):
    """What the report holds against each person, by their badge and the start of the shift."""
    lapses = defaultdict(list)
    for title in "Missed shifts", "Late, early or away":
        for line in report.split(f"\n{title}\n")[1].split("\n\n")[0].splitlines():
            start, badge, what = re.fullmatch(r"  (.+?)-\S+ +P\d+ +(\d+) +(.+)", line).groups()
            lapses[int(badge), start].append("missed" if title == "Missed shifts" else what.split(", ")[-1])
    return lapses


def real_lapses(shift):
    """Nobody here leaves early or takes a long break, so only lateness is past the grace."""
    arrival = shift["times"][0]
    return [f"in at {stamp(arrival, '%H:%M')}"] if arrival > shift["start"] + 5 else []


roster = make_roster()
trades = change_plans(roster)
punches = []
last_exit = defaultdict(int)
worked_by = defaultdict(list)
worked = sorted((shift for shift in roster if shift["worker"] is not None), key=lambda shift: shift["start"])
for shift in worked:
    work(shift, punches, last_exit)
    worked_by[shift["worker"]].append(shift)
rng.shuffle(punches)
write("roster.csv", "badge,post,start,end", (f"{s['owner']},P{s['post']},{stamp(s['start'])},{stamp(s['start'] + 480)}" for s in roster))
write("punches.csv", "badge,time", (f"{badge},{stamp(minute)}" for badge, minute in punches))

report = run()
assert f"Clock:   {len(punches):,} punches" in report
rows = list(csv.DictReader(io.StringIO(run("--timesheet"))))
rebuilt = rebuilt_stretches(rows)

made = {(badge, stamp(minute)) for badge, minute in punches}
assert all((badge, start) in made and (badge, end) in made for badge, start, end in rebuilt)

real = {(s["worker"], stamp(a), stamp(b)) for s in worked for a, b in s["stretches"] or []}
print(f"rebuilt {len(real & rebuilt)} of {len(real)} stretches from fully punched shifts")
assert len(real & rebuilt) >= 0.999 * len(real)

suggested = {(int(r["badge"]), int(r["rostered_badge"])) for r in rows if r["kind"] == "swap"}
clear = {(a["owner"], b["owner"]) for a, b in trades if a["stretches"] and b["stretches"]}
false = {pair for pair in suggested if pair[0] < pair[1]} - {(a["owner"], b["owner"]) for a, b in trades}
print(f"found {len(clear & suggested)} of {len(clear)} pairs who swapped, and {len(false)} who didn't")
# Some can't be told apart: two trades at one post and hour, or a partner who forgot a punch.
assert len(clear & suggested) >= 0.95 * len(clear) and len(false) <= 0.05 * len(clear)

# Two forgotten punches can leave a shift that looks complete, so only single ones are scored.
flags = {(int(r["badge"]), r["unpaired_punch"]): r["kind"] for r in rows if r["unpaired_punch"]}
forgetful = [s for s in worked if s["forgotten"] == 1]
misplaced = [s for s in forgetful if not punches_of([s]) & flags.keys()]
print(f"flagged {len(forgetful) - len(misplaced)} of {len(forgetful)} forgotten punches in their own shift")
# Beside a traded shift, the rest between the two can read as work, which moves the flag along.
assert forgetful and len(misplaced) <= 0.02 * len(forgetful)
for shift in misplaced:
    nearby = within_a_day(shift)
    assert not is_routine(shift), shift
    assert punches_of(nearby) & flags.keys() or could_hide_a_punch(nearby), shift

# Each flag is explained by a forgotten punch, and the report has as many as the timesheet.
suspect = [s for s in worked if s["forgotten"]] + [other for s in misplaced for other in within_a_day(s)]
assert flags.keys() <= punches_of(suspect), flags.keys() - punches_of(suspect)
assert len(report.split("\nMissing punches\n")[1].split("\n\n")[0].splitlines()) == len(flags)

# With no break to confuse it, the flag says which end of a routine shift was forgotten.
for shift in forgetful:
    if is_routine(shift) and len(shift["times"]) == 2:
        (lone,) = shift["made"]
        half = "exit" if lone == shift["times"][0] else "entry"
        is_well_inside = shift["start"] + 30 < lone < shift["start"] + 450
        assert flags[shift["worker"], stamp(lone)] == f"missing {'entry or exit' if is_well_inside else half}", shift

# A forgotten punch may hide real lateness. It only makes up a lapse where a trade spoils the pairing.
lapses = printed_lapses(report)
wronged = []
for shift in worked:
    printed = lapses[shift["worker"], stamp(shift["start"], AS_IN_REPORT)]
    if shift["forgotten"] == 0 and is_routine(shift):
        assert printed == real_lapses(shift), (printed, shift)
    elif shift["forgotten"] == 1 and printed not in ([], real_lapses(shift)):
        wronged.append(shift)
print(f"{len(wronged)} of those {len(forgetful)} shifts got a lapse that didn't happen")
assert not any(map(is_routine, wronged)) and len(wronged) <= 0.01 * len(forgetful), wronged

# Staying home is listed, unless it was taken for half of a swap with the wrong partner.
mismatched = {badge for pair in false for badge in pair}
for shift in roster:
    if shift["worker"] is None and shift["owner"] not in mismatched and is_routine({**shift, "worker": shift["owner"]}):
        assert lapses[shift["owner"], stamp(shift["start"], AS_IN_REPORT)] == ["missed"], shift
