// Cover, lapses, double bookings and totals, as the command prints them.
import server/scenarios
import ../helpers/command { ann_at_gate, run_week, timesheet_of, with_tool }

test "split cover, an absence and early leaving each leave a post empty" with scenarios {
  shifts = [ann_at_gate, "102,Bob,Desk,2027-01-04 09:00,17:00"]
  taps = ["205 06:00 10:00", "206 10:30 14:00", "102 09:00 12:00 13:30 16:30"]
  expected = """
    Roster:  2 shifts, 2027-01-04 06:00 to 2027-01-04 17:00
    Clock:   8 punches, 2027-01-04 06:00 to 2027-01-04 16:30
    Ignored: 0 double taps

    Cover
      Mon 4 Jan 06:00-14:00  Gate  split cover for Ann (101)
                                     06:00-10:00 205, 4h 00m
                                     10:30-14:00 206, 3h 30m

    Missed shifts
      Mon 4 Jan 06:00-14:00  Gate  Ann (101)  30m not covered

    Late, early or away
      Mon 4 Jan 09:00-17:00  Desk  Bob (102)  away for 1h 30m, 12:00-13:30
      Mon 4 Jan 09:00-17:00  Desk  Bob (102)  left 30m early, at 16:30

    Empty posts
      Mon 4 Jan 10:00-10:30  Gate  30m     empty
      Mon 4 Jan 12:00-13:30  Desk  1h 30m  empty
      Mon 4 Jan 16:30-17:00  Desk  30m     empty

    Totals by post
             Empty  Unconfirmed
      Desk  2h 00m            -
      Gate     30m            -

    Totals by person
                 Rostered  Worked  Own shifts  Others'  Unscheduled
      Ann (101)    8h 00m       -           -        -            -
      Bob (102)    8h 00m  6h 00m      6h 00m        -            -
      205               -  4h 00m           -   4h 00m            -
      206               -  3h 30m           -   3h 30m            -

    """
  with_tool(() => { expect run_week(shifts, taps) == expected })
}

test "a ring of three is paid as cover" with scenarios {
  shifts = [
    ann_at_gate,
    "102,Bob,Gate,2027-01-04 14:00,22:00",
    "103,Cy,Gate,2027-01-04 22:00,06:00",
  ]
  taps = ["101 14:00 22:00", "102 22:00 5: 06:00", "103 06:00 14:00"]
  expected = timesheet_of([
    "101,Ann,cover,2027-01-04 14:00,2027-01-04 22:00,480,Gate,102,",
    "102,Bob,cover,2027-01-04 22:00,2027-01-05 06:00,480,Gate,103,",
    "103,Cy,cover,2027-01-04 06:00,2027-01-04 14:00,480,Gate,101,",
  ])
  with_tool(() => { expect run_week(shifts, taps, "--timesheet") == expected })
}

test "a double booking is listed, and leaves the shift that was kept worse empty" with scenarios {
  shifts = [ann_at_gate, "101,Ann,Desk,2027-01-04 12:00,18:00"]
  expected = """
    Roster:  2 shifts, 2027-01-04 06:00 to 2027-01-04 18:00
    Clock:   2 punches, 2027-01-04 06:30 to 2027-01-04 18:00
    Ignored: 0 double taps

    Late, early or away
      Mon 4 Jan 06:00-14:00  Gate  Ann (101)  30m late, in at 06:30

    Empty posts
      Mon 4 Jan 06:00-06:30  Gate  30m     empty
      Mon 4 Jan 12:00-14:00  Gate  2h 00m  empty

    Double bookings on the roster
      Mon 4 Jan 06:00-14:00  Gate  Ann (101)  also due at Desk, Mon 4 Jan 12:00-18:00

    Totals by post
             Empty  Unconfirmed
      Desk       -            -
      Gate  2h 30m            -

    Totals by person
                 Rostered   Worked  Own shifts  Others'  Unscheduled
      Ann (101)   14h 00m  11h 30m     11h 30m        -            -

    """
  with_tool(() => { expect run_week(shifts, ["101 06:30 18:00"]) == expected })
}

test "differences within the grace are only in the totals" with scenarios {
  shifts = [ann_at_gate, "102,Bob,Desk,2027-01-04 09:00,17:00"]
  taps = ["101 06:10 14:00", "102 09:11 17:10"]
  expected = """
    Roster:  2 shifts, 2027-01-04 06:00 to 2027-01-04 17:00
    Clock:   4 punches, 2027-01-04 06:10 to 2027-01-04 17:10
    Ignored: 0 double taps

    Late, early or away
      Mon 4 Jan 09:00-17:00  Desk  Bob (102)  11m late, in at 09:11

    Empty posts
      Mon 4 Jan 09:00-09:11  Desk  11m  empty

    Totals by post
            Empty  Unconfirmed
      Desk    11m            -
      Gate    10m            -

    Totals by person
                 Rostered  Worked  Own shifts  Others'  Unscheduled
      Ann (101)    8h 00m  7h 50m      7h 50m        -            -
      Bob (102)    8h 00m  7h 59m      7h 49m        -          10m

    """
  with_tool(() => { expect run_week(shifts, taps, "--grace 10") == expected })
}

test "badges are listed by number, under the name on their earliest named shift" with scenarios {
  shifts = [
    "10,Later,Gate,2027-01-06 06:00,14:00",
    "10,Ann,Gate,2027-01-05 06:00,14:00",
    "10,,Gate,2027-01-04 06:00,14:00",
  ]
  expected = timesheet_of([
    "9,,missing entry or exit,,,,,,2027-01-04 06:00",
    "10,Ann,missing exit,,,,,,2027-01-04 06:00",
  ])
  with_tool(() => {
    expect run_week(shifts, ["10 06:00", "9 06:00"], "--timesheet") == expected
  })
}
