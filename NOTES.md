# Notes

## Rules that always hold
1. A missing punch is flagged, and never replaced with an invented time: every stretch of work
   starts and ends at a real punch, or at a time that a correction gives.
2. No punch is lost: each one is an entry, an exit, a double tap, flagged or voided.
3. No worked minute is credited to two shifts, and none is lost: it goes to one shift or is
   unscheduled.
4. A swap is suggested only when each of the two people worked most of the other's shift and missed
   their own.
5. A post is never called empty at a minute when somebody is credited there, within their shift's
   hours, or nobody was due.
6. Nobody is called late or absent for time that a missing punch leaves unknown.
7. Away from the start and end of a person's own shifts, a double tap changes nothing but the
   report's heading. It never hides a missing punch, and never makes anybody late or early.
8. Looking at two people together never adds a flag, and changes only the stretches of people who
   had flags and now have a swap.
9. A fortnight for 10,000 people takes only seconds, with traded days and nights among them or with
   an export that's cut in mid-shift, or with 5,000 corrections.
10. Every correction is obeyed and listed, or the run is refused. No guess overrules one, and the
    order of the corrections changes no finding.
11. Every paid stretch that starts or ends at a correction is marked with it in the timesheet.
12. The margin never hides lateness, early leaving or a missing punch. It only moves time that would
    be unscheduled, and with a margin of 0 it moves none.
13. Exits forgotten on two days running are flagged, and don't pay the night between. A fully punched
    week of the shift before one's own isn't taken for long days.

## Other rules
Reading
- One bad row refuses the whole run. Blank rows and extra columns are ignored, and the separator may
  be a comma, a semicolon, a tab or a bar.
- Badges and posts are compared as written, apart from spaces around them, so 007 isn't 7. A badge
  goes by the name on its earliest named shift.
- Seconds are dropped. A time may have a UTC offset, and needs one if the clocks show it twice. A
  time that the clocks skip is refused, and so is one without both digits of its minutes.
- A shift whose end is the same time of day as its start lasts until the next day.
- The two files are taken to cover the same period. The report's heading shows what each covers.

Corrections
- Actions are written in lower case. The corrections are only checked once the other two files have
  no bad rows.
- `took` and `no-swap` name shifts as the roster's file has them, so a taken shift can't be passed
  on. Names come from that file too. Somebody whose shifts were all taken is "not on the roster".
- Of two rows that clash, the later is the bad one, even if the earlier also lacks its reason.
- An `in` or `out` starts a new group of taps, so a clock punch just after it may be a double tap.
- Of several punches in its minute, it marks the first. An `in` marks the second if that one counts,
  as after going out and straight back in.
- It rules out the readings that disobey it, alone or for two people together, and the likeliest of
  the rest is chosen. So only an `in` with an `out` makes sure of a stretch.
- An unpaired `in` only leaves later time in doubt, and an unpaired `out` earlier time.
- The heading counts the double taps of the corrected week.

Pairing
- The double-tap time runs from the first tap of a group, which is the one that counts. Where
  README.md lets a later tap start a new stretch, it's the second, and only if that reads better or
  it always counts, as in a double shift. It never ends a stretch.
- The two taps in the middle of a double shift are never paired with each other, unless they're an
  `in` and an `out`. If it's flagged, the first is never called an entry, nor the second an exit.
- An entry is only paired with the next punch that isn't a double tap, so breaks aren't work.
- Off the roster, where either of two stretches could be the work, the shorter is paid, unless it's
  short enough to be a lunch. So a swap may show as cover until a missing punch is added.
- A stretch over `--longest` is believed if it's within the person's own back-to-back shifts, or
  matches both ends of anybody's shift, give or take two hours.
- Long days never add a flag. If they leave as many as the other reading, they win, unless that has
  more work off the roster just before or after them, with a punch within two hours of the same time
  of day. A single long day only wins if it's the likelier reading apart from its length.
- An unpaired punch is called an entry or an exit only if it's the closest to that end of the
  person's shift, and at most two hours outside it or 30 minutes inside. Inside the shift, it isn't
  if it could be for a break, with another punch at most two hours further in.
- It leaves a shift of theirs in doubt, as far as their next or previous punch, if it's within two
  hours of the shift, or if it and the whole shift fit in `--longest`. For the two hours, their own
  back-to-back shifts count as one, and a shift that they got in a swap stands alone.

Two people together
- The two flags are one person's consecutive ones, and each such pair is judged by itself. If a flag
  could go with the one before or the one after, the earlier pair is tried first.
- The other reading leaves double taps as they are. None of its new stretches is within the
  double-tap time, or lies mostly inside the person's own shifts.
- It takes both other readings to make the swap, so one that's there anyway doesn't count. Nor does
  one that loses to a likelier partner, even if that partner has no flags. Where two people have
  several swaps across rostered breaks, it takes just one's other reading.
- A punch was forgotten within the traded days if one of the two keeps a flag within two hours of a
  shift that the other only misses by their other reading. It's on another day if it's also that
  close to a shift of their own that the other didn't work.

Crediting
- A shift is missed when its owner was on the clock for less than a quarter of it, no stretch of
  theirs lies mostly inside it, and no unpaired punch of theirs could belong to it. So two people
  who trade heavily overlapping shifts show up as late and early, and not as a swap.
- "Most" of a shift is more than half of its minutes, leaving out any that went to another shift of
  the same person.
- Time goes first to shifts that their owners came for, then to swaps, then to the owner's missed
  shifts, and then to cover. Each minute of a shift is filled by one person.
- A double booking is listed. Unless a `took` decides it as README.md says, its shared minutes go to
  the shift that was kept better.
- A shift is in at most one swap. A trade within one post is preferred, then the best fit, and then
  the closest in time. A ring of three shows up as cover.
- Cover needs more than an hour in a row, or most of a shorter shift. Any length counts from someone
  who stays on or comes early at the same post. The biggest offer wins, and it counts double at a
  post where the person is rostered or already working.
- Nobody covers time that an unpaired punch of the owner's, in or near the shift, leaves in doubt.
  After a swap, the taker's punches count in the same way, here and for empty posts.

The margin
- Only the stretch that holds the shift's first or last minute counts. So a separate stretch just
  outside the shift stays unscheduled, and a gap that's worked between two shifts is judged by where
  the whole stretch starts and ends.
- It's measured from the shift to the end of the stretch, including any time that went to another
  shift.
- Time that's in the margin of two shifts goes to the one that's closer to its end of the stretch,
  and in a tie to the earlier shift.
- Cover stays cover. If Bob comes at 13:50 for 14:00, and covers for Ann from 13:55, only 13:50 to
  13:55 goes to his shift, in its own row.
- Time in a margin fills no post, so a post can be empty then.

Reporting
- Lateness past the grace is counted from the shift's start. After a swap, it's the taker's.
- A post is empty only while somebody is rostered there and nobody is credited there, so it isn't
  empty when one of two people is away.
- A gap in the middle of a shift is listed as away only if it's over an hour, but any break leaves a
  one-person post empty.
- An unmanned post is unconfirmed, and not empty, while its shift is in doubt, or if somebody has an
  unpaired punch outside their own shifts within two hours of the gap that could have been cover.
  Such a punch reaches as far as `--longest`, or the post's longest shift plus four hours if that's
  more. It isn't one if it's known to be an entry or an exit, and leads into or out of a shift of
  their own within two hours.
