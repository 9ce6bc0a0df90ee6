# Notes

## Open questions about the spec
- **What is "missed their own"?** Someone who swaps into the shift before their own often spills a
  few minutes into it. So a shift counts as missed when its owner was on the clock for less than a
  quarter of it, no stretch of theirs lies mostly inside it, and no unpaired punch of theirs could
  belong to it. Two people who trade heavily overlapping shifts show up as late and early instead.
- **What is "most"?** More than half of the shift's minutes, leaving out any that went to another
  shift of the same person.
- **Is a post empty when one of two people is away?** No. It's empty only while somebody is
  rostered there and nobody is credited there.

## Rules that always hold
1. A missing punch is flagged, and never replaced with an invented time: every stretch of work
   starts and ends at a real punch.
2. No punch is lost: each one is an entry, an exit, a double tap or flagged.
3. No worked minute is credited to two shifts, and none is lost: it goes to one shift or is
   unscheduled.
4. A swap is suggested only when each of the two people worked most of the other's shift and missed
   their own.
5. A post is never called empty at a minute when somebody is credited there or nobody was due.
6. Nobody is called late or absent for time that a missing punch leaves unknown.
