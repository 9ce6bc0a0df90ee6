# Notes

## Rules that always hold
1. No time is invented, and no punch is lost. Every stretch of work starts and ends at a real punch,
   or at a time that a correction gives. Every punch is an entry, an exit, a double tap, flagged or
   voided.
2. A missing punch is flagged. So exits that are forgotten on two days running don't pay the night
   between.
3. Each worked minute goes to exactly one shift, or is unscheduled.
4. A swap is suggested only when each of the two people worked most of the other's shift and missed
   their own.
5. A post is only called empty while somebody is due there and nobody is credited there within their
   shift's hours. So it isn't empty when one of two people is away.
6. Nobody is called late or absent for time that a missing punch leaves unknown.
7. Away from the start and end of a person's own shifts, a double tap changes nothing but the
   report's heading.
8. Looking at two people together never adds a flag, and changes only the stretches of people who
   had flags and now have a swap.
9. Favoring long days never adds a flag, and a fully punched week of the shift before one's own
   isn't read as long days.
10. Every correction is obeyed and listed, or the run is refused. No guess overrules one, and their
    order changes no finding. Every paid stretch that starts or ends at one is marked with it in the
    timesheet.
11. The margin only moves time that would be unscheduled, so it never hides lateness, early leaving
    or a missing punch.
12. A fortnight for 10,000 people takes only seconds, with traded days and nights among them, with
    an export that's cut in mid-shift, or with 5,000 corrections. README.md's limits give the known
    exceptions.

## Other rules
Reading
- One bad row refuses the whole run. Blank rows and extra columns are ignored, and the separator may
  be a comma, a semicolon, a tab or a bar.
- Badges and posts are compared as written, apart from spaces around them, so 007 isn't 7.
- A badge goes by the name on its earliest named shift in the roster's file, whoever took that
  shift.
- Seconds are dropped. A time may have a UTC offset, and needs one if the clocks show it twice. A
  time that the clocks skip is refused, and so is one without both digits of its minutes.
- A shift whose end is the same time of day as its start lasts until the next day.
- The two files are taken to cover the same period. The report's heading shows what each covers.

Corrections
- Actions are written in lower case.
- `took` and `no-swap` name shifts as the roster's file has them, so a taken shift can't be passed
  on. Somebody whose shifts were all taken is "not on the roster".
- Of two rows that clash, the later is the bad one, even if the earlier also lacks its reason.
- An `in` or `out` starts a new group of taps, so a clock punch just after it may be a double tap.
- Of several punches in its minute, it marks the first. An `in` marks the second if that one counts,
  as after going out and straight back in.
- It rules out the readings that disobey it, alone or for two people together, and the likeliest of
  the rest is chosen. So only an `in` with an `out` makes sure of a stretch.
- The heading counts the double taps of the corrected week.

Pairing
- The double-tap time runs from the first tap of a group, which is the one that counts. Outside a
  double shift, the second tap only starts a stretch if that reads better. It never ends one.
- The two taps in the middle of a double shift are never paired with each other, unless they're an
  `in` and an `out`. If it's flagged, the first is never called an entry, nor the second an exit.
- An entry is only paired with the next punch that isn't a double tap, so breaks aren't work.
- Off the roster, where either of two stretches could be the work, the shorter is paid, unless it's
  short enough to be a lunch. So a swap may show as cover until a missing punch is added.
- A stretch over `--longest` is believed if it's within the person's own back-to-back shifts, or
  matches both ends of anybody's shift, give or take two hours.
- If long days leave as many flags as the cheapest reading, they win, unless that has more work off
  the roster just before or after them, with a punch within two hours of the same time of day. A
  single long day only wins if it's the likelier reading apart from its length.

Flagged punches
- A flagged punch is called an entry or an exit only if it's the closest to that end of the person's
  shift, and at most two hours outside it or 30 minutes inside. Inside the shift, it isn't if it
  could be for a break, with another punch at most two hours further in.
- An entry or an `in` only leaves later time in doubt, and an exit or an `out` earlier time.
- For the two hours that it reaches, the person's own back-to-back shifts count as one, and a shift
  that they got in a swap stands alone.
- Nobody covers time that a flagged punch of the person who was due, in or within two hours of the
  shift, leaves in doubt.
- An unmanned post is also unconfirmed, and not empty, if somebody has a flagged punch outside their
  own shifts within two hours of the gap that could have been cover. Such a punch reaches as far as
  `--longest`, or the post's longest shift plus four hours if that's more. It isn't one if it's
  known to be an entry or an exit, and leads into or out of a shift of their own within two hours.

Two people together
- The two flags are one person's consecutive ones, and each such pair is judged by itself. If a flag
  could go with the one before or the one after, the earlier pair is tried first.
- None of the other reading's new stretches is within the double-tap time, or lies mostly inside the
  person's own shifts.
- A swap that's there without the other readings doesn't count. Nor does one that loses to a
  likelier partner, even if that partner has no flags.
- A punch was forgotten within the traded days if one of the two keeps a flag within two hours of a
  shift that the other only misses by their other reading. It's on another day if it's also that
  close to a shift of their own that the other didn't work.

Crediting
- A shift is missed when its owner was on the clock for less than a quarter of it, no stretch of
  theirs lies mostly inside it, and none of it is in doubt. So two people who trade heavily
  overlapping shifts show up as late and early, and not as a swap.
- "Most" of a shift is more than half of its minutes, leaving out any that went to another shift of
  the same person.
- Time goes first to shifts that their owners came for, then to swaps, then to the owner's missed
  shifts, and then to cover.
- A double booking is listed. Unless a `took` decides it, its shared minutes go to the shift that
  was kept better.
- Among possible swaps, one within a post is preferred, then the best fit, and then the closest in
  time. A ring of three shows up as cover.
- After a swap, the partner is the person who's due at the shift, for lateness and for cover.
- Cover needs more than an hour in a row, or most of a shorter shift. Any length counts from someone
  who stays on or comes early at the same post. The biggest offer wins, and it counts double at a
  post where the person is rostered or already working.

The margin
- Only the stretch that holds the shift's first or last minute counts, and it's measured to its own
  end, including any time that went to another shift. So a separate stretch just outside the shift
  stays unscheduled, and a gap that's worked between two shifts is judged by where the whole stretch
  starts and ends.
- Time that's in the margin of two shifts goes to the one that's closer to its end of the stretch,
  and in a tie to the earlier shift.

Reporting
- Lateness past the grace is counted from the shift's start.
- A gap in the middle of a shift is listed as away only if it's over an hour, but any break leaves a
  one-person post empty.
