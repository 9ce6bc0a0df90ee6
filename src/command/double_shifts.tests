// Going out and straight back in between two of one's own shifts.
import server/scenarios
import ../helpers/command { double_shift, run_week, timesheet_of, with_tool }

test "a second tap starts a stretch where two shifts meet, but not in one long one" with scenarios {
  shifts = [
    "101,Ann,Gate,2027-01-04 06:00,14:00",
    "101,Ann,Desk,2027-01-04 14:00,22:00",
    "102,Bob,Dock,2027-01-04 06:00,22:00",
  ]
  taps = ["101 06:00 14:00 14:01 22:00", "102 06:00 13:00 13:01 22:00"]
  expected = timesheet_of([
    "101,Ann,own,2027-01-04 06:00,2027-01-04 14:00,480,Gate,101,",
    "101,Ann,own,2027-01-04 14:01,2027-01-04 22:00,479,Desk,101,",
    "102,Bob,missing exit,,,,,,2027-01-04 06:00",
    "102,Bob,own,2027-01-04 13:00,2027-01-04 22:00,540,Dock,102,",
  ])
  with_tool(() => { expect run_week(shifts, taps, "--timesheet") == expected })
}

test "a forgotten exit in a double shift is flagged" with scenarios {
  expected = """
    Roster:  2 shifts, 2027-01-04 06:00 to 2027-01-04 22:00
    Clock:   3 punches, 2027-01-04 06:00 to 2027-01-04 14:01
    Ignored: 0 double taps

    Missing punches
      Mon 4 Jan 14:01  Ann (101)  punched once, in or out

    Empty posts
      Mon 4 Jan 14:00-22:00  Desk  8h 00m  unconfirmed: a punch is missing

    Totals by post
            Empty  Unconfirmed
      Desk      -       8h 00m
      Gate      -            -

    Totals by person
                 Rostered  Worked  Own shifts  Others'  Unscheduled
      Ann (101)   16h 00m  8h 00m      8h 00m        -            -  1 punch missing

    """
  with_tool(() => {
    expect run_week(double_shift, ["101 06:00 14:00 14:01"]) == expected
  })
}

test "a forgotten exit in a double shift doesn't get the break paid" with scenarios {
  expected = timesheet_of([
    "101,Ann,own,2027-01-04 06:00,2027-01-04 14:00,480,Gate,101,",
    "101,Ann,own,2027-01-04 14:01,2027-01-04 18:00,239,Desk,101,",
    "101,Ann,missing entry or exit,,,,,,2027-01-04 18:30",
  ])
  with_tool(() => {
    expect run_week(double_shift, ["101 06:00 14:00 14:01 18:00 18:30"], "--timesheet") == expected
  })
}

test "a forgotten entry in a double shift is flagged, and a third tap is ignored" with scenarios {
  expected = timesheet_of([
    "101,Ann,missing entry or exit,,,,,,2027-01-04 14:00",
    "101,Ann,own,2027-01-04 14:01,2027-01-04 22:00,479,Desk,101,",
  ])
  with_tool(() => {
    expect run_week(double_shift, ["101 14:00 14:01 14:02 22:00"], "--timesheet") == expected
  })
}

test "a second tap is ignored near another punch, or with no second shift" with scenarios {
  shifts = double_shift + ["102,Bob,Dock,2027-01-04 06:00,14:00"]
  taps = ["101 06:00 14:00 14:01 15:00 22:00", "102 06:00 14:00 14:01"]
  expected = timesheet_of([
    "101,Ann,own,2027-01-04 06:00,2027-01-04 14:00,480,Gate,101,",
    "101,Ann,own,2027-01-04 15:00,2027-01-04 22:00,420,Desk,101,",
    "102,Bob,own,2027-01-04 06:00,2027-01-04 14:00,480,Dock,102,",
  ])
  with_tool(() => { expect run_week(shifts, taps, "--timesheet") == expected })
}

test "going out and straight back in between close shifts pays both" with scenarios {
  shifts = [
    "1,,Desk,2027-01-04 08:00,12:00",
    "1,,Desk,2027-01-05 08:00,12:00",
    "1,,Desk,2027-01-06 08:00,12:00",
    "1,,Desk,2027-01-07 08:00,12:00",
    "1,,Gate,2027-01-04 12:05,17:00",
    "1,,Gate,2027-01-05 12:10,17:00",
    "1,,Gate,2027-01-06 12:10,17:00",
    "1,,Gate,2027-01-07 12:10,17:00",
  ]
  taps = [
    "1 08:00 12:00 12:05 17:00 5: 08:00 12:03 12:07 17:00 6: 08:00 12:06 12:10 17:00",
    "1 7: 08:00 12:00 12:01 12:10 17:00",
  ]
  expected = timesheet_of([
    "1,,own,2027-01-04 08:00,2027-01-04 12:00,240,Desk,1,",
    "1,,own,2027-01-04 12:05,2027-01-04 17:00,295,Gate,1,",
    "1,,own,2027-01-05 08:00,2027-01-05 12:00,240,Desk,1,",
    "1,,unscheduled,2027-01-05 12:00,2027-01-05 12:03,3,,,",
    "1,,unscheduled,2027-01-05 12:07,2027-01-05 12:10,3,,,",
    "1,,own,2027-01-05 12:10,2027-01-05 17:00,290,Gate,1,",
    "1,,own,2027-01-06 08:00,2027-01-06 12:00,240,Desk,1,",
    "1,,unscheduled,2027-01-06 12:00,2027-01-06 12:06,6,,,",
    "1,,own,2027-01-06 12:10,2027-01-06 17:00,290,Gate,1,",
    "1,,own,2027-01-07 08:00,2027-01-07 12:00,240,Desk,1,",
    "1,,own,2027-01-07 12:10,2027-01-07 17:00,290,Gate,1,",
  ])
  with_tool(() => { expect run_week(shifts, taps, "--timesheet") == expected })
}

test "going out and back in pays both short shifts, but not across a wide gap" with scenarios {
  shifts = [
    "1,,Pool,2027-01-04 09:00,09:50",
    "1,,Pool,2027-01-04 10:00,10:50",
    "1,,Pool,2027-01-04 11:00,11:50",
    "2,,Pool,2027-01-05 09:00,09:50",
    "2,,Pool,2027-01-05 09:50,10:40",
    "2,,Pool,2027-01-05 10:40,11:30",
    "3,,Desk,2027-01-06 08:00,12:00",
    "3,,Desk,2027-01-06 12:30,17:00",
  ]
  taps = [
    "1 09:00 09:53 09:57 10:53 10:57 11:50",
    "2 5: 09:00 09:48 09:52 10:38 10:42 11:30",
    "3 6: 08:00 12:00 12:01 17:00",
  ]
  expected = timesheet_of([
    "1,,own,2027-01-04 09:00,2027-01-04 09:50,50,Pool,1,",
    "1,,unscheduled,2027-01-04 09:50,2027-01-04 09:53,3,,,",
    "1,,unscheduled,2027-01-04 09:57,2027-01-04 10:00,3,,,",
    "1,,own,2027-01-04 10:00,2027-01-04 10:50,50,Pool,1,",
    "1,,unscheduled,2027-01-04 10:50,2027-01-04 10:53,3,,,",
    "1,,unscheduled,2027-01-04 10:57,2027-01-04 11:00,3,,,",
    "1,,own,2027-01-04 11:00,2027-01-04 11:50,50,Pool,1,",
    "2,,own,2027-01-05 09:00,2027-01-05 09:48,48,Pool,2,",
    "2,,own,2027-01-05 09:52,2027-01-05 10:38,46,Pool,2,",
    "2,,own,2027-01-05 10:42,2027-01-05 11:30,48,Pool,2,",
    "3,,own,2027-01-06 08:00,2027-01-06 12:00,240,Desk,3,",
    "3,,missing entry,,,,,,2027-01-06 17:00",
  ])
  with_tool(() => { expect run_week(shifts, taps, "--timesheet") == expected })
}

test "of three quick taps between close shifts, the second starts the next shift" with scenarios {
  shifts = ["101,Ann,Desk,2027-01-04 08:00,12:00", "101,Ann,Gate,2027-01-04 12:05,17:00"]
  taps = ["101 08:00 12:00 12:01 12:05 17:00"]
  expected = timesheet_of([
    "101,Ann,own,2027-01-04 08:00,2027-01-04 12:00,240,Desk,101,",
    "101,Ann,unscheduled,2027-01-04 12:01,2027-01-04 12:05,4,,,",
    "101,Ann,own,2027-01-04 12:05,2027-01-04 17:00,295,Gate,101,",
  ])
  with_tool(() => { expect run_week(shifts, taps, "--timesheet") == expected })
}
