// Double taps, and the second taps that count.
import server/scenarios
import ../helpers/command { ann_at_desk, run_week, timesheet_of, with_tool }

test "a double tap at lunch doesn't hide a forgotten exit" with scenarios {
  expected = """
    Roster:  1 shift, 2027-01-04 09:00 to 2027-01-04 17:00
    Clock:   4 punches, 2027-01-04 08:58 to 2027-01-04 12:30
    Ignored: 1 double tap

    Missing punches
      Mon 4 Jan 12:30  Ann (101)  punched once, in or out

    Empty posts
      Mon 4 Jan 12:00-17:00  Desk  5h 00m  unconfirmed: a punch is missing

    Totals by post
            Empty  Unconfirmed
      Desk      -       5h 00m

    Totals by person
                 Rostered  Worked  Own shifts  Others'  Unscheduled
      Ann (101)    8h 00m  3h 02m      3h 00m        -           2m  1 punch missing

    """
  with_tool(() => {
    expect run_week([ann_at_desk], ["101 08:58 12:00 12:01 12:30"]) == expected
  })
}

test "a double tap at lunch doesn't hide a forgotten entry" with scenarios {
  expected = """
    Roster:  1 shift, 2027-01-04 09:00 to 2027-01-04 17:00
    Clock:   4 punches, 2027-01-04 12:00 to 2027-01-04 17:02
    Ignored: 1 double tap

    Missing punches
      Mon 4 Jan 12:00  Ann (101)  punched once, in or out

    Empty posts
      Mon 4 Jan 09:00-12:30  Desk  3h 30m  unconfirmed: a punch is missing

    Totals by post
            Empty  Unconfirmed
      Desk      -       3h 30m

    Totals by person
                 Rostered  Worked  Own shifts  Others'  Unscheduled
      Ann (101)    8h 00m  4h 32m      4h 30m        -           2m  1 punch missing

    """
  with_tool(() => {
    expect run_week([ann_at_desk], ["101 12:00 12:30 12:30 17:02"]) == expected
  })
}

test "a double tap isn't both ends of a break" with scenarios {
  expected = timesheet_of([
    "101,Ann,missing exit,,,,,,2027-01-04 08:58",
    "101,Ann,own,2027-01-04 12:00,2027-01-04 17:00,300,Desk,101,",
    "101,Ann,unscheduled,2027-01-04 17:00,2027-01-04 17:02,2,,,",
  ])
  with_tool(() => {
    expect run_week([ann_at_desk], ["101 08:58 12:00 12:00 17:02"], "--timesheet") == expected
  })
}

test "double taps leave a fully punched day as it is" with scenarios {
  taps = ["101 08:58 08:59 12:00 12:01 12:30 12:30 17:02"]
  expected = timesheet_of([
    "101,Ann,unscheduled,2027-01-04 08:58,2027-01-04 09:00,2,,,",
    "101,Ann,own,2027-01-04 09:00,2027-01-04 12:00,180,Desk,101,",
    "101,Ann,own,2027-01-04 12:30,2027-01-04 17:00,270,Desk,101,",
    "101,Ann,unscheduled,2027-01-04 17:00,2027-01-04 17:02,2,,,",
  ])
  with_tool(() => {
    expect run_week([ann_at_desk], taps, "--timesheet") == expected
  })
}

test "a break that's longer than the double-tap time is a break" with scenarios {
  taps = ["101 09:00 12:00 12:03 17:00"]
  expected = timesheet_of([
    "101,Ann,own,2027-01-04 09:00,2027-01-04 12:00,180,Desk,101,",
    "101,Ann,own,2027-01-04 12:03,2027-01-04 17:00,297,Desk,101,",
  ])
  with_tool(() => {
    expect run_week([ann_at_desk], taps, "--timesheet --double-tap 2") == expected
  })
}

test "a badge with no shifts never goes out and straight back in" with scenarios {
  expected = timesheet_of([
    "205,,missing entry or exit,,,,,,2027-01-04 09:00",
    "205,,cover,2027-01-04 13:30,2027-01-04 17:00,210,Desk,101,",
  ])
  with_tool(() => {
    expect run_week([ann_at_desk], ["205 09:00 13:30 13:32 17:00"], "--timesheet") == expected
  })
}

test "a second tap starts a stretch 30 minutes after a shift, but not 31" with scenarios {
  shifts = ["101,Ann,Gate,2027-01-04 06:00,14:00", "102,Bob,Dock,2027-01-04 06:00,14:00"]
  taps = ["101 06:00 14:30 14:31 18:00", "102 06:00 14:31 14:32 18:00"]
  expected = timesheet_of([
    "101,Ann,own,2027-01-04 06:00,2027-01-04 14:00,480,Gate,101,",
    "101,Ann,unscheduled,2027-01-04 14:00,2027-01-04 14:30,30,,,",
    "101,Ann,unscheduled,2027-01-04 14:31,2027-01-04 18:00,209,,,",
    "102,Bob,own,2027-01-04 06:00,2027-01-04 14:00,480,Dock,102,",
    "102,Bob,unscheduled,2027-01-04 14:00,2027-01-04 14:31,31,,,",
    "102,Bob,missing entry or exit,,,,,,2027-01-04 18:00",
  ])
  with_tool(() => { expect run_week(shifts, taps, "--timesheet") == expected })
}
