# Shifts Against Punches

This command is for a supervisor who needs to know, before payroll closes, how the week differed
from the roster. A time clock records only a badge and a time. The command pairs those punches into
stretches of work, ignores a badge that was tapped twice by mistake, and matches the stretches to
the rostered shifts. Its report lists missing punches, likely swaps, cover, missed shifts, lateness,
unscheduled work and empty posts. Its timesheet gives payroll the minutes that each person worked.

The clock doesn't say who was coming or going, or where they worked, so pairings, swaps and cover
are best guesses. A punch that has no partner is flagged, and earns no minutes until you give the
missing time. [Limits](#limits) says where the guesses go wrong, and how to settle each case.

## From the report to the timesheet
The folder example/ has three days for four people. Build the command, and print their report:

    stet build
    tmp/main example/roster.csv example/punches.csv --zone UTC

The whole report is in [example/report.txt](example/report.txt). These are three of its sections:

    Missing punches
      Mon 4 Jan 08:58  Dee (104)  clocked in, but no exit

    Likely swaps
      1.  Tue 5 Jan 06:00-14:00  Gate  Bob (102) worked 8h 00m of it for Ann (101)
          Tue 5 Jan 14:00-22:00  Gate  Ann (101) worked 8h 00m of it for Bob (102)

    Empty posts
      Mon 4 Jan 09:00-17:00  Desk  8h 00m  unconfirmed: a punch is missing
      Mon 4 Jan 14:01-14:25  Gate  24m     empty
      Wed 6 Jan 17:30-18:00  Gate  30m     empty

Dee forgot to clock out on Monday, so that day has earned her nothing yet. The door log shows that
she left at 17:02, and [example/corrections.csv](example/corrections.csv) says so:

    badge,action,time,reason
    104,out,2027-01-04 17:02,door log

Print the report again, with that correction:

    tmp/main example/roster.csv example/punches.csv --zone UTC --corrections example/corrections.csv

The missing punch is gone, the Desk is no longer unconfirmed, and the correction is listed:

    Corrections
      2.  Mon 4 Jan 17:02  Dee (104)  added out  door log

Once the report looks right, print the timesheet:

    tmp/main example/roster.csv example/punches.csv --zone UTC \
      --corrections example/corrections.csv --timesheet

The whole timesheet is in [example/timesheet.csv](example/timesheet.csv). These are its header,
Bob's side of the swap and Dee's Monday:

    badge,name,kind,start,end,minutes,post,rostered_badge,unpaired_punch,corrections
    102,Bob,swap,2027-01-05 06:00,2027-01-05 14:00,480,Gate,101,,
    104,Dee,unscheduled,2027-01-04 08:58,2027-01-04 09:00,2,,,,2
    104,Dee,own,2027-01-04 09:00,2027-01-04 17:00,480,Desk,104,,2
    104,Dee,unscheduled,2027-01-04 17:00,2027-01-04 17:02,2,,,,2

Each row is one piece of work, or one punch that earns nothing.

| Column | Meaning |
|-|-|
| `badge`, `name` | These say whose work or punch it is. |
| `kind` | Work is `own` on the person's own shift, `swap` on one that they got in a swap, `cover` on anybody else's, and otherwise `unscheduled`. A flagged punch is `missing entry`, `missing exit` or `missing entry or exit`. A punch that a correction struck out is `void`. |
| `start`, `end` | The work ran between these times, on the site's clocks. |
| `minutes` | This is how long the work really lasted, even if the clocks changed. |
| `post`, `rostered_badge` | These say which shift the work is credited to, by its post and its owner. After a `took`, the owner is the person who took it. Both are blank for unscheduled work. |
| `unpaired_punch` | This is the time of a flagged or voided punch. Such a row has no times of work, and no minutes. |
| `corrections` | These are the line numbers of the corrections behind the row. The column is only there with `--corrections`. |

## The files and the options
The roster and the punches are both CSV with a header, and their rows can be in any order. The
roster's `name` is optional. An `end` with no date is the next such time, so this shift crosses
midnight.

    badge,name,post,start,end                badge,time
    103,Cy,Gate,2027-01-04 22:00,06:00       103,2027-01-04 21:56

| Option | Meaning |
|-|-|
| `--corrections FILE` | Settle the week with what really happened. See [Corrections](#corrections). |
| `--timesheet` | Print every piece of work and every unpaired punch as CSV, in place of the report. |
| `--zone NAME` | The site's time zone, such as `Europe/Berlin`. The default is this computer's. |
| `--grace MINUTES` | Don't list differences this short (5). The totals still include them. |
| `--margin MINUTES` | Count work at most this far before or after a shift as part of it (0). See [The margin](#the-margin). |
| `--double-tap MINUTES` | A punch this soon after another may be a double tap (5). |
| `--longest HOURS` | The longest stretch to believe, unless the roster has one like it (18). |

The defaults are in parentheses. The command exits with 0 after any report, 1 for bad rows, which it
names by line, 2 for a wrong option or an unreadable file, and 3 if the output couldn't be written.

## What's proved
The proofs start from the rows that were accepted, and stop before anything is printed. They hold
whichever pairing is chosen, so they don't say that it's the true one. "Worked" and "on the clock"
mean between two punches that were paired, and a wrong pairing can make that time at home. Nor do
they say that work goes to the right shift, or that any missing punch, swap, cover or lapse is
found.

A minute of a shift is "in doubt" if the person has a flagged punch whose missing partner could lie
beyond that minute, with only double taps in between. That punch has to be within two hours of the
shift, or fit in `--longest` along with all of it. Whether it lacks an entry or an exit is a guess.

- **Shifts.** The week has exactly the roster's shifts, and one that a `took` names is the taker's.
- **Punches.** Each badge that punched has one timecard with exactly its punches, each as an entry,
  an exit, a double tap or a flagged punch. Each `void` takes one away, and an `in` or `out` adds
  one if its minute has none left. No other time is invented, and no two of a person's stretches
  overlap.
- **Double taps.** Every double tap is at most the double-tap time after a punch that counts.
- **Taps after an exit.** When one person's punches are paired, a tap within the double-tap time of
  an exit is a double tap. The exceptions are an exit within 30 minutes of the start or end of one
  of their shifts, and one that an `in` or `out` has followed.
- **Traded days.** Looking at two people together adds no flag, and leaves the double taps as they
  are. A timecard only changes if its person had at least two flags and is now in a swap.
- **Minutes.** Each worked minute is credited to one shift or is unscheduled, and no other minute is
  credited. Apart from the margin, a credit is within its shift's hours. At most one person fills
  each minute of a shift.
- **The margin.** It gives a shift only minutes that [its rules](#the-margin) allow, and leaves none
  of those unscheduled. The step that credits it changes no timecard or other credit, and fills no
  minute of a shift. Joining it to the shift's other time adds and loses no minute. That the report
  lists the same lateness and missing punches as without the option is only tested.
- **Swaps.** Each of the two people worked more than half of the other's shift, and is credited with
  more than half of it. Each worked less than a quarter of their own, has no stretch that lies
  mostly inside it, and has none of it in doubt. No shift is in two swaps, and none that a `took` or
  a `no-swap` names is in any.
- **Lapses.** A missed shift, lateness, early leaving or time away is only held against the person
  who was due, and none of its minutes is in doubt. They were off the clock for all of it, or for
  over three quarters of a missed shift.
- **Posts.** A post is empty or unconfirmed exactly when somebody was due there and nobody was
  credited there. Time in a margin fills no post. A post is never called empty while one of its
  shifts is in doubt, for its owner or for the partner who got it in a swap. Otherwise, which of the
  two it's called is only tested.

## What's checked on every run
The proofs above rely on some checks that are made as the program runs. It stops with a panic unless
the chosen entries and exits take turns, and each shift lies within a run of its owner's
back-to-back shifts. It also stops unless each `in` starts a stretch or is flagged as missing its
exit, and the other way round for an `out`.

It checks each swap against the rule before crediting it, and drops one that fails. In the same way,
it drops a person's [other reading](#traded-days-and-nights) if that ends up in no swap.

## What's only tested
Everything below is tested and not proved. The tests in src/main.tests and src/command/ run the
whole command on examples, and the other files that are named here also generate their inputs.

- **Reading and printing.** Tests cover the files, the options, time zones and all that's printed.
  src/printed.tests compares the timesheet, the totals and the report's findings with the credited
  minutes, on weeks that have lunches, trades and forgotten punches. The heading and double bookings
  only have examples.
- **The pairing.** Only tests show which pairing is chosen, and so that a forgotten punch is
  flagged. They show that each person's pairing goes by their own shifts. They also show that fully
  punched eight-hour shifts are read as worked, with up to three hours of overtime at each end and a
  break of up to two.
- **Double taps.** Tests show that a double tap away from the ends of a person's shifts changes only
  the heading, that a second tap near them can start a stretch, and that it counts in a double
  shift. src/worked.tests compares days of close shifts, down to 20 minutes long, with what was
  worked.
- **Long days.** src/worked.tests checks that runs of long days are paid as worked, including those
  that go through close shifts.
- **Traded days.** Tests show when two people's other readings are believed, and that their swap is
  with each other. src/trades.tests compares trades of up to five days with what was worked. With a
  rostered break, it tries up to seven days, with each punch up to ten minutes off.
- **Swaps and cover.** Tests show which shift a minute goes to, and that real swaps are found.
  src/swaps.tests and src/cover.tests compare the choice of partners and of cover with trying every
  pair.
- **Lapses and doubt.** src/doubt.tests uses a minute-by-minute model to check that every lapse over
  the grace is listed under the right kind, and that no more time is excused than the rules say. It
  checks that nobody covers time in doubt near a lone punch of the person who was due. It also
  checks that back-to-back shifts count as one for the two hours that a lone punch reaches, whereas
  the proofs take each shift by itself. src/posts.tests checks which lone punches make somebody
  else's post unconfirmed, and for how long.
- **Corrections.** src/corrections.tests checks which corrections are refused, that each is listed
  and marks its rows of the timesheet, and that an `in` and then an `out` are a stretch. It also
  checks that everybody keeps their name and totals, that the order of the rows changes nothing, and
  that a taken shift comes before the taker's rostered one.
- **The margin.** src/printed.tests checks that the rest of the report reads the same with a margin
  as without. It compares the rows and totals, and which shift gets time that's in two margins, with
  a minute-by-minute model.
- **Speed.** The scripts in test/ run a fortnight for 10,000 people. That takes one to three seconds
  with a margin, with 5,000 corrections, when all of them trade days for nights, or when the export
  is cut in mid-shift. Another script checks that an export which stops early doesn't slow the run.
  [Limits](#large-sites) gives the slow cases.

To see how good the guesses are, test/large_site.py makes up a fortnight for 2,000 people, which
takes under a second, and compares the output with what really happened.
- Over 99.9% of the stretches in fully punched shifts are rebuilt exactly.
- Over 95% of the pairs who swapped are found. About 4% of the suggested pairs are the wrong
  partners, mostly where two trades look alike.
- Where a shift has one forgotten punch and its worker kept to the roster for a day on either side,
  it's flagged in that shift, and no lapse is made up. Among 10,000 people, one pair's forgotten
  punches did pass for a trade.
- Counting those beside a trade, over 98% are flagged in their own shift. For the rest, the time off
  between two shifts can read as work, and the flag lands on the other one. Under 1% get a lapse
  that didn't happen.
- A shift with two forgotten punches isn't scored, since they can cancel out with no flag.

## The rules in detail
[NOTES.md](NOTES.md) has the rules that must always hold, and the finer ones that aren't here.

### Corrections
A supervisor who knows what happened says so in a third CSV file, so that payroll can tell a typed
time from a punched one. Every row needs a reason. Only `took` reads `from`, which can be left out.

    badge,action,time,from,reason
    104,out,2027-01-04 17:02,,door log
    102,took,2027-01-05 06:00,101,agreed on Friday

| Action | Meaning |
|-|-|
| `void` | Strike out one of the person's clock punches in that minute. Voids apply first. |
| `in`, `out` | The person came, or left, then. This marks their clock punch in that minute, or else adds a punch. |
| `took` | The shift that the roster has for the badge `from`, starting at `time`, is this person's own, and is in no swap. That alone earns no minutes. |
| `no-swap` | The person's shift that starts at `time` is in no swap. It can still be covered. |

An `in` can only start a stretch, and an `out` can only end one. Neither is ever a double tap, and
each is flagged if it has no partner. An `in` and then an `out`, with at most double taps between,
are a stretch of any length. To replace a clock punch with another time, void it too. All the rest
is worked out from the corrected week, and the order of the rows changes no finding.

Minutes that a taken shift shares with one that the roster gave the taker go to the taken one,
unless they missed it. The other post is then empty, unless somebody else fills it, and the double
booking is still listed.

The report lists the corrections first, by line number. Its Clock line is still about the clock's
file alone. The timesheet gets a row of kind `void` for each voided punch. Its `corrections` column
has the line of that `void`, of any `in` or `out` at the row's flagged punch or at either end of its
whole stretch, and of any `took` or `no-swap` on the shift that it's credited to.

The run is refused, and each bad line is named, for:
- an unknown action, a bad time, a blank reason or a badge that's in neither of the other files
- a `void` with no punch left to strike, or a second `in` or `out` for one person's minute
- a `took` or `no-swap` that names no shift, several, or one that an earlier row named
- a `took` from oneself

### The margin
With `--margin 15`, somebody who works 08:50 to 17:12 for a shift from 09:00 to 17:00 gets one row
of 502 minutes in the timesheet, and no unscheduled work.
- If a stretch starts at most the margin before a shift, and is credited with the shift's first
  minute, the time before the shift is credited to it too. The same goes for the end, and the last
  minute.
- Each end is judged by itself. One minute over, and all of that end is as without the option.
- It's for one's own shifts, including by `took`, and for those got in a swap, but not for cover.
- It only moves time that would be unscheduled. If some of an end went to another shift, as in a
  handover, that part stays there, and any time beyond it gets a row of its own.

In the report, that time leaves Unscheduled work, and counts under Own shifts, or under Others'
after a swap. The other findings don't change, so unlike `--grace` it hides no lateness.

### Long days
A long day is one stretch within `--longest` that takes in the person's own shift, and starts early,
ends late or both. Any number of them are paid as worked, whether or not the extra time is
somebody's shift. A punch that's forgotten on another day is flagged, and doesn't spoil them.

A stretch within `--longest` is also paid if it runs through own shifts, including by `took`, that
are at most an hour apart. The gap is unscheduled.

### Traded days and nights
Somebody who trades several days for nights can seem to have worked their own shifts, with a flagged
punch at each end. So two people who each have two flagged punches are looked at together. If
pairing each one's punches the other way round, from the first flag to the second, uses them all and
gives at least one swap between the two, that's the reading for both. Somebody whose other reading
ends up in no such swap keeps their flags. A forgotten punch on another day is still flagged, and
doesn't prevent the trade.

A rostered break is a gap of up to two hours between two of one person's shifts. Two people may have
at least two swaps with each other in which a shift is beside such a break. Then either one's other
reading is believed wherever it makes a swap between them, even if the partner has no flags.

### Double taps
The clock can't tell a double tap from going out and straight back in. So a tap within the
double-tap time may start a new stretch only if the first tap of its group is at most 30 minutes
before or after the start or end of one of that person's own shifts, including where two of them
meet. Anywhere else it's a double tap: in the middle of a shift, off the roster, and for a badge
with no shifts. The report's heading counts it, and nothing else changes.

Two of a person's own shifts are a double shift if one starts at most 15 minutes after the other
ends. There a group's second tap is always a punch of its own, to be paired or flagged, even in the
same minute as the first. That's when the first tap is between the two shifts or at most 30 minutes
into either, and they have no punch outside the group at most 60 minutes before or after it. A
double tap away from their shifts' ends isn't such a punch. Third and later taps are still double
taps.

On short shifts, the punches that start the first shift and end the second have no part in this.
They are those in the outer half of the shift and under 30 minutes from its far end, or beyond that.

## Limits
Each limit is followed by what settles it. Most take a [correction](#corrections) and another run.

### Forgotten punches
- The stretches next to a flagged punch are the likeliest to be wrong, and a lapse beside it can be
  false. Find out the real time, and give it as an `in` or an `out`.
- Two forgotten punches close together can cancel out, with no flag. Give both times.
- Forgetting a lunch punch while working off the roster can pay time at home. The missing time alone
  may not mend that, so give an `in` and an `out` for each stretch of those days.
- A flagged punch leaves a shift in doubt as far as `--longest`, which can hide lateness later that
  day. Give the missing time. A site with 24-hour shifts should raise `--longest`.

### Extra taps
- Two slow second taps, such as 17:06 and next morning's 08:54, can pay the night between with no
  flag. Look for it under Unscheduled work, and void both taps.
- Near a shift's ends, a double tap beside a lone punch can read as work. Void it.
- In a double shift, a real double tap with no other punch beside it gets a false flag. Void it.
- Of three quick taps between two shifts, the second starts the next shift. With 12:00, 12:01 and
  12:05 that's 12:01, even if the roster says 12:05. Void the tap at 12:01.
- Between shifts that are over 15 minutes apart, going out and back in within the double-tap time
  can read as one punch, which loses a shift and raises a flag. Mark the second tap as an `in`.
- Elsewhere, a real break within the double-tap time reads as one punch. Mark the second tap as an
  `in`, if it's in a later minute.

### Long days that are misread
- Across a gap of over an hour between own shifts, a stretch of over 13 hours can get two flags and
  no minutes, since it looks like two forgotten punches. Give an `in` and an `out` for it.
- Several days that each miss hours of one close shift, and run hours beyond the other, can be
  misread. Give an `in` and an `out` for each day.
- A forgotten punch can pay the nights at home in four cases. An `in` or an `out` for each missing
  time settles them.
  - It was forgotten within the long days.
  - It was forgotten on the day next to a single long day, so that either could be the long one.
  - Punches were forgotten both on the day before the long days and on the day after, which can
    cancel out.
  - Somebody works the shift before their own for days and forgets the first entry, or the shift
    after it and forgets the last exit. That leaves the punches of long days.

### Trades and moves that are missed
In these cases the punches are usually read one person at a time, which can pay the time at home.
- Without a rostered break, both people in a trade need flags. Only one may have them on ten-hour
  shifts, or when eight-hour days are traded for twelve-hour nights. Give a `took` for each traded
  shift.
- With a rostered break, several pairs who make the same trade at one post can be mixed up as
  partners. Give a `took` for each traded shift.
- A punch was forgotten within the traded days. Give a `took` for each traded shift, and an `in` or
  an `out` for that punch.
- Only one person moved. Even moving a split shift by two hours for a week is enough. Give an `in`
  and an `out` for each stretch that they worked, and a `took` for any shift that was somebody
  else's.

### Trades that never happened
One swap at any post is enough to believe a trade, so check the swaps that the report lists.
- Two people who each lack two punches, such as an entry and the next exit, can seem to have traded.
  Mark the punch that was read as an entry as an `out`, which brings the flags back, and add the
  missing times. A `no-swap` also rejects the trade, if there's one for each of its swaps.
- If the clock's export starts and ends while two shifts overlap, everybody without a day off can
  seem to have traded. An `out` on each person's first punch settles it, but it's easier to cut the
  export at another hour.

### Corrections beside a clock punch
- An `in` or `out` doesn't replace a clock punch a few minutes before it. With a punch at 17:00 and
  an `out` at 17:02, both count, and one of them is usually flagged. Void the punch at 17:00.
- In a double shift, a tap just after an `in` is only read as a double tap if an `out` comes next.
  Otherwise it counts, as it would without the `in`, which is flagged. Void that tap.

### The files
- A `"` typed as a ditto mark on two rows swallows everything up to the second, in corrections or
  punches. CSV reads that as one quoted cell, so those rows are lost with no error. Write the words
  out in place of each mark.
- If both the roster and the punches have bad rows, only the roster's are named. The corrections
  are checked last, once neither has any. Mend the rows that are named, and run the command again.

### Large sites
These runs are slow, and each time is for a fortnight.
- With no days off, an export cut in mid-shift and 600 different start times, 1,000 people took 31 s
  and 3.4 GB. Export the punches of whole shifts.
- If nobody has a day off and the export is cut while all the shifts overlap, 10,000 people have
  taken up to 20 s. Cut the export at another hour.
- Posts of hundreds of people are slow once punches are a few minutes off the roster. 10,000 people
  take about 4 s with 200 to a post, and over 100 s with everybody at one. Split such a post into
  smaller ones on the roster.
- If the two files' badges don't match, the time grows with the square of the number of people, to
  about 15 s for 10,000. Write each badge the same way in both files.
