# Notes

## Open questions about the spec
1. Should pairing look at two people together? If a day and a night worker on 12-hour shifts trade
   two days in a row and forget nothing, no swap is found. Each gets two flags, and their rest is
   paid as their own shift. One person's punches alone look just like an export that starts and ends
   in mid-shift, and the spec pairs each person before matching. For now, put such a trade on the
   roster.
2. May the two taps between back-to-back shifts be paired with each other? With 06:00-14:00 and
   14:00-22:00, and only 14:00 and 14:01 punched, "like any other punch" would pay one minute, flag
   nothing and list a missed shift. That breaks rules 1 and 6, so both taps are flagged.

## Rules that always hold
1. A missing punch is flagged, and never replaced with an invented time: every stretch of work
   starts and ends at a real punch.
2. No punch is lost: each one is an entry, an exit, a double tap or flagged.
3. No worked minute is credited to two shifts, and none is lost: it goes to one shift or is
   unscheduled.
4. A swap is suggested only when each of the two people worked most of the other's shift and missed
   their own.
5. A post is never called empty at a minute when somebody is credited there or nobody was due.
6. Nobody is called late or absent for time that a missing punch leaves unknown.
7. Away from the start and end of a person's own shifts, a double tap changes nothing but the
   report's heading. It never hides a missing punch, and never makes anybody late or early.

## Other rules
Reading
- One bad row refuses the whole run. Blank rows and extra columns are ignored, and the separator may
  be a comma, a semicolon, a tab or a bar.
- Badges and posts are compared as written, apart from spaces around them, so 007 isn't 7. A badge
  goes by the name on its earliest named shift.
- Seconds are dropped. A time may have a UTC offset, and needs one if the clocks show it twice. A
  time that the clocks skip is refused, and so is one without both digits of its minutes.
- A shift whose end is the same time of day as its start lasts until the next day.
- The two files are taken to cover the same period. The report's heading shows what each covers.

Pairing
- The double-tap time runs from the first tap of a group, which is the one that counts. Where
  README.md lets a later tap start a new stretch, it's the second, and only if that reads better or
  it always counts, as in a double shift. It never ends a stretch.
- An entry is only paired with the next punch that isn't a double tap, so breaks aren't work.
- Off the roster, where either of two stretches could be the work, the shorter is paid, unless it's
  short enough to be a lunch. So a swap may show as cover until a missing punch is added.
- A stretch over `--longest` is believed if it's within the person's own back-to-back shifts, or
  matches both ends of anybody's shift, give or take two hours.
- An unpaired punch is called an entry or an exit only if it's the closest to that end of the
  person's shift, and at most two hours outside it or 30 minutes inside. Inside the shift, it isn't
  if it could be for a break, with another punch at most two hours further in.
- It leaves a shift of theirs in doubt, as far as their next or previous punch, if it's within two
  hours of the shift, or if it and the whole shift fit in `--longest`. For the two hours, their own
  back-to-back shifts count as one, and a shift that they got in a swap stands alone.

Crediting
- A shift is missed when its owner was on the clock for less than a quarter of it, no stretch of
  theirs lies mostly inside it, and no unpaired punch of theirs could belong to it. So two people
  who trade heavily overlapping shifts show up as late and early, and not as a swap.
- "Most" of a shift is more than half of its minutes, leaving out any that went to another shift of
  the same person.
- Time goes first to shifts that their owners came for, then to swaps, then to the owner's missed
  shifts, and then to cover. Each minute of a shift is filled by one person.
- A double booking is listed, and its shared minutes go to the shift that was kept better.
- A shift is in at most one swap. A trade within one post is preferred, then the best fit, and then
  the closest in time. A ring of three shows up as cover.
- Cover needs more than an hour in a row, or most of a shorter shift. Any length counts from someone
  who stays on or comes early at the same post. The biggest offer wins, and it counts double at a
  post where the person is rostered or already working.
- Nobody covers time that an unpaired punch of the owner's, in or near the shift, leaves in doubt.
  After a swap, the taker's punches count in the same way, here and for empty posts.

Reporting
- Lateness past the grace is counted from the shift's start. After a swap, it's the taker's.
- A post is empty only while somebody is rostered there and nobody is credited there, so it isn't
  empty when one of two people is away.
- A gap in the middle of a shift is listed as away only if it's over an hour, but any break leaves a
  one-person post empty.
- An unmanned post is unconfirmed, and not empty, while its shift is in doubt, or if somebody has an
  unpaired punch outside their own shifts within two hours of the gap that could have been cover.
  Such a punch reaches as far as `--longest`, or the post's longest shift plus four hours if that's
  more.
