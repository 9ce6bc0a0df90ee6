# Reviews

## 2027-01-06, at e40a9dd
One bug was found.

### Bug: staying on for a second shift three days running pays the nights at home
Badge 1 works their own mornings, and stays on for badge 2, who is off sick. No punch is missing.
There are no options but `--zone UTC`.

    badge,post,start,end               badge,time
    1,Gate,2027-01-04 06:00,14:00      1,2027-01-04 06:00
    1,Gate,2027-01-05 06:00,14:00      1,2027-01-04 22:00
    1,Gate,2027-01-06 06:00,14:00      1,2027-01-05 06:00
    2,Gate,2027-01-04 14:00,22:00      1,2027-01-05 22:00
    2,Gate,2027-01-05 14:00,22:00      1,2027-01-06 06:00
    2,Gate,2027-01-06 14:00,22:00      1,2027-01-06 22:00

**The right answer** is three stretches of 06:00-22:00: 24 hours of own shifts and 24 of cover, with
no flag and no empty post. SPEC.md asks for the most plausible pairing. This one uses every punch,
starts each day at the person's own start, fills the roster exactly and stays under `--longest`. The
program gives it for two such days.

**The program** pays 16 hours in place of 48, and all of them were spent at home: Monday and Tuesday
22:00-06:00, as unscheduled work. It flags Monday 06:00 and Wednesday 22:00, says that badge 1 missed
Tuesday's shift, lists no cover, and calls the Gate empty for 24 hours.

It also misreads three days of 05:56-21:04 or four of 05:56-20:04 on shifts of 06:00-14:00, and two
days of 05:56-21:04 on shifts of 06:00-10:00. It reads those days rightly if a lunch is punched. An
`out` on Monday's 22:00 settles the case above. None of README.md's named limits covers it, since
nobody traded, moved or forgot a punch.

### For the owner to decide
Each of these was seen, and could hurt somebody, but an owner could fairly have wanted it. All but
the first two follow from rules in README.md or NOTES.md.

1. **Two shifts with a short gap, worked straight through, earn nothing past 13 hours.** With shifts
   of 08:00-14:00 and 14:15-21:00, punches at 08:00 and 21:00 are paid. With 21:01 there are two flags
   and no minutes, even with `--longest 24`. A true `took` can cause this: 05:55-22:05 is paid as
   one's own 06:00-14:00 and cover of 14:30-22:00, until a `took` names the second shift.
2. **A `took` can lose to the taker's other shift.** Somebody due at one post takes the same hours
   at another. The time goes to the post whose name sorts first, so the taken one can be called
   empty. The double booking is listed.
3. **People are credited with a shift that they traded away.** Bob trades a desk's 14:00-22:00 for a
   gate's 06:00-14:00, and leaves at 14:30. Ann comes at 14:40. Bob gets 30 minutes of "own" work at
   the desk, which is called empty for 10 minutes and not 40. With `--margin 15`, leaving at 14:10
   when Ann came at 14:08 gives him three rows: `swap`, `own` and `swap`.
4. **A trade that never happened can clear every flag.** Badge 1 has 07:00-19:00 on 4 to 7 January,
   and badge 2 has 18:30-07:30 on 3 to 6 January. Both keep to it, and the export is cut at 07:15 on
   the 4th and the 7th. They get three swaps and 12 lapses, and their time at home is paid, with no
   flag. Two people who each forget an entry and the next exit get a false swap too.
5. **Somebody who moves to nights alone is paid for the days at home.** Three nights of 19:00-07:00
   in place of three days pay 24 hours of "own" days, with two flags.
6. **A double tap on the way out can hide a missing punch.** On a shift of 06:00-14:00, punches at
   06:00, 14:00, 14:01 and a lone 23:00 pay nine more hours, with no flag. With both taps at 14:00,
   an `out` there doesn't prevent it.
7. **Two forgotten punches can cancel out.** On 09:00-17:00, punching only a lunch of 12:00-12:30
   pays the lunch, and lists lateness and early leaving, with no flag.
8. **A break within the double-tap time loses the morning.** 09:00, 12:00, 12:04 and 17:00 pay five
   hours, with a flag.
9. **Off the roster, the shorter stretch is paid.** 09:00, 17:00 and a lone 20:00 pay 17:00-20:00,
   with a flag, although somebody's 09:00-17:00 stood open.
10. **Some absence isn't listed.** A stray punch at 05:00 hides coming at 15:30 for 14:00. At a post
    of two, being away twice for an hour gives "No differences from the roster to list".
11. **A punch file that's cut short gives missed shifts and empty posts.** Only the heading shows it.
12. **One very large post is slow.** A fortnight takes 0.3 s for 500 people at one post, and 7 s for
    2,000. README.md's 100 s for 10,000 wasn't run again.

### What else was tried, with nothing found
- 10,000 random small sites with ties, double taps and all five corrections, each with and without
  `--margin 15`. None panicked, invented a time, paid a minute twice, disobeyed an `in` or an `out`,
  or depended on the order of the rows. The margin only moved unscheduled time, and changed no other
  finding.
- Fully punched weeks with one trade, on shifts of 6, 8, 10 and 12 hours, with and without lunches.
  All were paid as worked.
- 46 spellings of times, both clock changes under a margin, a byte-order mark, CR LF, other
  separators, stray quotes, formulas and control characters in names, every row twice, empty files
  and extreme options.
- A fortnight for 10,000 people, with or without a margin: 1.3 to 1.6 s with 10 to a post, and 4.6 s
  with 200.

## 2027-01-06, second review, at 0670458
This one looked where the first didn't: split shifts, short shifts, rostered breaks, trades of
unequal shifts, long periods, pipes and links. Two more bugs were found, and the one above is still
open. There are no options but `--zone UTC`.

### Bug: a four-day trade pays the days at home if the night's break is on the roster
Badges 1 and 2 trade days for nights, and forget no punch. Repeat these rows for each of 4, 5, 6 and
7 January, which makes 12 shifts and 24 punches.

    badge,post,start,end               badge,time
    1,Gate,2027-01-04 09:00,17:00      2,2027-01-04 09:00
    2,Gate,2027-01-04 19:00,01:00      2,2027-01-04 17:00
    2,Gate,2027-01-05 01:30,07:00      1,2027-01-04 19:00
                                       1,2027-01-05 01:00
                                       1,2027-01-05 01:30
                                       1,2027-01-05 07:00

**The right answer** is 46 hours for badge 1 and 32 for badge 2, with swaps and no flag. Both people
have flags when read alone, and pairing those the other way round uses every punch and makes swaps
between the two, which is README.md's rule for traded days. The program gets it right for three
days, and for five if each night is one row of 19:00-07:00, even with the break punched.

**The program** pays badge 2 for 8 hours in place of 32. It pays badge 1 for 43 hours, of which 37.5
were time at home or on a break, and 24 are called their own shifts. It finds no swap, raises eight
false flags, and calls the Gate unconfirmed for 48h 30m.

Five days go wrong too, as do 08:00-16:00 against 18:00-00:00 and 00:30-06:00, and punches that are
three minutes off. A `took` for all 12 shifts settles it. None of README.md's limits covers it, since
both people moved, both have flags and nobody forgot a punch.

### Bug: punching out and in between two shifts a few minutes apart loses a whole shift
Badge 1 has five minutes to change posts, and punches exactly as rostered.

    badge,post,start,end               badge,time
    1,A,2027-01-04 08:00,12:00         1,2027-01-04 08:00
    1,B,2027-01-04 12:05,17:00         1,2027-01-04 12:00
                                       1,2027-01-04 12:05
                                       1,2027-01-04 17:00

**The right answer** is both shifts, 535 minutes, with no flag. That uses every punch and matches the
roster to the minute, so it's the most plausible pairing. README.md lets a second tap start a stretch
this close to one's own shift, and none of its three limits on double taps applies. The program pays
both shifts if the gap is 0 or 6 minutes.

**The program** pays 240 minutes for any gap from 1 to 5. It takes 12:05 for a double tap, flags 17:00
as "clocked out, but no entry", and calls B unconfirmed for 4h 55m.

A wider gap does the same when the two punches are close. With B at 12:10, punches at 12:03 and 12:07
lose the afternoon, and 12:06 and 12:10 lose the morning. With three 50-minute shifts a day, ten
minutes apart, and punches within four minutes of the roster, 159 of 200 weeks were paid wrongly by
over 15 minutes. An `in` at 12:05, or `--double-tap 4`, settles the case above.

### For the owner to decide
Each of these was seen too, and the numbers go on from the first review's.

13. **Two slow second taps pay the night between them, with no flag.** On 09:00-17:00, an extra tap
    at 17:06 on Monday and at 08:54 on Tuesday pay 15h 48m more. If a night guard was away, that post
    is called covered. One such tap alone is flagged.
14. **A split shift that's moved by two hours pays the nights at home.** Due 06:00-09:00 and
    14:00-17:00, somebody works 08:00-11:00 and 16:00-19:00 for five days. They're paid 77 hours in
    place of 30, none of them worked, with two flags. README.md's "Only one person moved" covers it,
    but doesn't suggest that so small a move is enough.
15. **Working up to the start of one's second shift can earn nothing.** On that roster, 06:00-14:00
    gets two flags and no minutes.
16. **Overtime at one post can hide that another was empty.** Somebody who's only ever rostered in
    the office stays from 17:00 to 19:00, and the Gate's missed 17:00-19:00 is called covered.
17. **A lone punch in a double shift can't be both an `out` and an `in`.** With punches at 06:00,
    14:00 and 22:00, an `in` at 14:00 only moves the flag, and giving both is refused. An `in` at
    14:01, or a `void`, settles it.
18. **A lunch where two shifts meet is two lapses.** Due 09:00-13:00 and 13:00-17:00, a break from
    12:45 to 13:15 is listed as leaving early and as lateness.
19. **Ditto marks typed by hand swallow a row.** If two corrections in a row have just `"` as their
    reason, the second becomes the first one's reason and isn't obeyed. That's valid CSV. In the same
    way, two stray quotes in an extra column of the clock's file drop the punches between them.

### What else was tried, with nothing found
- Fully punched trades of one to five days between each two of 18 shifts of 8 to 12 hours, with and
  without lunches. Never were both people misread, nor one without a flag.
- A separate call-out of 20 minutes to 12 hours, at each half hour, beside seven kinds of roster.
- Adding the true time of one forgotten punch as a correction, in 10,500 made-up cases. It restored
  the week, except when a punch of the person's was already in that minute, as in 17.
- 11,000 double taps away from shifts' ends, on 1,500 random sites. Only the heading changed.
- Links, pipes, the timesheet fed back in, swapped or joined files, UTF-16, Latin-1, a full disk,
  five values of `TZ`, and 13 spellings of a shift's end.
- With lunches and forgotten punches, a fortnight for 10,000 takes 3 to 5 s, even with staggered
  hours or a post each. A month for 10,000 takes 9 s, and a year for 1,000 takes 19 s.
