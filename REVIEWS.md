# Reviews

## 2027-01-06, at e40a9dd
One bug was found.

### Bug: staying on for a second shift three days running pays the nights at home
Badge 1 works their own mornings, and stays on for badge 2, who is off sick. No punch is missing.
There are no options but `--zone UTC`.

    badge,post,start,end               badge,time
    1,Gate,2027-01-04 06:00,14:00      1,2027-01-04 06:00
    1,Gate,2027-01-05 06:00,14:00      1,2027-01-04 22:00
    1,Gate,2027-01-06 06:00,14:00      1,2027-01-05 06:00
    2,Gate,2027-01-04 14:00,22:00      1,2027-01-05 22:00
    2,Gate,2027-01-05 14:00,22:00      1,2027-01-06 06:00
    2,Gate,2027-01-06 14:00,22:00      1,2027-01-06 22:00

**The right answer** is three stretches of 06:00-22:00: 24 hours of own shifts and 24 of cover, with
no flag and no empty post. SPEC.md asks for the most plausible pairing. This one uses every punch,
starts each day at the person's own start, fills the roster exactly and stays under `--longest`. The
program gives it for two such days.

**The program** pays 16 hours in place of 48, and all of them were spent at home: Monday and Tuesday
22:00-06:00, as unscheduled work. It flags Monday 06:00 and Wednesday 22:00, says that badge 1 missed
Tuesday's shift, lists no cover, and calls the Gate empty for 24 hours.

It also misreads three days of 05:56-21:04 or four of 05:56-20:04 on shifts of 06:00-14:00, and two
days of 05:56-21:04 on shifts of 06:00-10:00. It reads those days rightly if a lunch is punched. An
`out` on Monday's 22:00 settles the case above. None of README.md's named limits covers it, since
nobody traded, moved or forgot a punch.

### For the owner to decide
Each of these was seen, and could hurt somebody, but an owner could fairly have wanted it. All but
the first two follow from rules in README.md or NOTES.md.

1. **Two shifts with a short gap, worked straight through, earn nothing past 13 hours.** With shifts
   of 08:00-14:00 and 14:15-21:00, punches at 08:00 and 21:00 are paid. With 21:01 there are two flags
   and no minutes, even with `--longest 24`. A true `took` can cause this: 05:55-22:05 is paid as
   one's own 06:00-14:00 and cover of 14:30-22:00, until a `took` names the second shift.
2. **A `took` can lose to the taker's other shift.** Somebody due at one post takes the same hours
   at another. The time goes to the post whose name sorts first, so the taken one can be called
   empty. The double booking is listed.
3. **People are credited with a shift that they traded away.** Bob trades a desk's 14:00-22:00 for a
   gate's 06:00-14:00, and leaves at 14:30. Ann comes at 14:40. Bob gets 30 minutes of "own" work at
   the desk, which is called empty for 10 minutes and not 40. With `--margin 15`, leaving at 14:10
   when Ann came at 14:08 gives him three rows: `swap`, `own` and `swap`.
4. **A trade that never happened can clear every flag.** Badge 1 has 07:00-19:00 on 4 to 7 January,
   and badge 2 has 18:30-07:30 on 3 to 6 January. Both keep to it, and the export is cut at 07:15 on
   the 4th and the 7th. They get three swaps and 12 lapses, and their time at home is paid, with no
   flag. Two people who each forget an entry and the next exit get a false swap too.
5. **Somebody who moves to nights alone is paid for the days at home.** Three nights of 19:00-07:00
   in place of three days pay 24 hours of "own" days, with two flags.
6. **A double tap on the way out can hide a missing punch.** On a shift of 06:00-14:00, punches at
   06:00, 14:00, 14:01 and a lone 23:00 pay nine more hours, with no flag. With both taps at 14:00,
   an `out` there doesn't prevent it.
7. **Two forgotten punches can cancel out.** On 09:00-17:00, punching only a lunch of 12:00-12:30
   pays the lunch, and lists lateness and early leaving, with no flag.
8. **A break within the double-tap time loses the morning.** 09:00, 12:00, 12:04 and 17:00 pay five
   hours, with a flag.
9. **Off the roster, the shorter stretch is paid.** 09:00, 17:00 and a lone 20:00 pay 17:00-20:00,
   with a flag, although somebody's 09:00-17:00 stood open.
10. **Some absence isn't listed.** A stray punch at 05:00 hides coming at 15:30 for 14:00. At a post
    of two, being away twice for an hour gives "No differences from the roster to list".
11. **A punch file that's cut short gives missed shifts and empty posts.** Only the heading shows it.
12. **One very large post is slow.** A fortnight takes 0.3 s for 500 people at one post, and 7 s for
    2,000. README.md's 100 s for 10,000 wasn't run again.

### What else was tried, with nothing found
- 10,000 random small sites with ties, double taps and all five corrections, each with and without
  `--margin 15`. None panicked, invented a time, paid a minute twice, disobeyed an `in` or an `out`,
  or depended on the order of the rows. The margin only moved unscheduled time, and changed no other
  finding.
- Fully punched weeks with one trade, on shifts of 6, 8, 10 and 12 hours, with and without lunches.
  All were paid as worked.
- 46 spellings of times, both clock changes under a margin, a byte-order mark, CR LF, other
  separators, stray quotes, formulas and control characters in names, every row twice, empty files
  and extreme options.
- A fortnight for 10,000 people, with or without a margin: 1.3 to 1.6 s with 10 to a post, and 4.6 s
  with 200.
