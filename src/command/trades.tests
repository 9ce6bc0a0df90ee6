// Days that were traded for nights.
import server/scenarios
import ../helpers/command { days_and_nights, run_week, timesheet_of, with_tool }

test "two traded days and nights are two swaps" with scenarios {
  taps = ["101 18:56 5: 07:03 18:58 6: 07:01", "102 06:57 19:04 5: 06:55 19:02"]
  expected = timesheet_of([
    "101,Ann,unscheduled,2027-01-04 18:56,2027-01-04 19:00,4,,,",
    "101,Ann,swap,2027-01-04 19:00,2027-01-05 07:00,720,Ward,102,",
    "101,Ann,unscheduled,2027-01-05 07:00,2027-01-05 07:03,3,,,",
    "101,Ann,unscheduled,2027-01-05 18:58,2027-01-05 19:00,2,,,",
    "101,Ann,swap,2027-01-05 19:00,2027-01-06 07:00,720,Ward,102,",
    "101,Ann,unscheduled,2027-01-06 07:00,2027-01-06 07:01,1,,,",
    "102,Bob,unscheduled,2027-01-04 06:57,2027-01-04 07:00,3,,,",
    "102,Bob,swap,2027-01-04 07:00,2027-01-04 19:00,720,Ward,101,",
    "102,Bob,unscheduled,2027-01-04 19:00,2027-01-04 19:04,4,,,",
    "102,Bob,unscheduled,2027-01-05 06:55,2027-01-05 07:00,5,,,",
    "102,Bob,swap,2027-01-05 07:00,2027-01-05 19:00,720,Ward,101,",
    "102,Bob,unscheduled,2027-01-05 19:00,2027-01-05 19:02,2,,,",
  ])
  with_tool(() => {
    expect run_week(days_and_nights, taps, "--timesheet") == expected
  })
}

test "three traded ten-hour shifts are three swaps" with scenarios {
  shifts = [
    "101,Ann,Ward,2027-01-04 07:00,17:00",
    "101,Ann,Ward,2027-01-05 07:00,17:00",
    "101,Ann,Ward,2027-01-06 07:00,17:00",
    "102,Bob,Ward,2027-01-04 21:00,07:00",
    "102,Bob,Ward,2027-01-05 21:00,07:00",
    "102,Bob,Ward,2027-01-06 21:00,07:00",
  ]
  taps = [
    "101 21:00 5: 07:00 21:00 6: 07:00 21:00 7: 07:00",
    "102 07:00 17:00 5: 07:00 17:00 6: 07:00 17:00",
  ]
  expected = timesheet_of([
    "101,Ann,swap,2027-01-04 21:00,2027-01-05 07:00,600,Ward,102,",
    "101,Ann,swap,2027-01-05 21:00,2027-01-06 07:00,600,Ward,102,",
    "101,Ann,swap,2027-01-06 21:00,2027-01-07 07:00,600,Ward,102,",
    "102,Bob,swap,2027-01-04 07:00,2027-01-04 17:00,600,Ward,101,",
    "102,Bob,swap,2027-01-05 07:00,2027-01-05 17:00,600,Ward,101,",
    "102,Bob,swap,2027-01-06 07:00,2027-01-06 17:00,600,Ward,101,",
  ])
  with_tool(() => { expect run_week(shifts, taps, "--timesheet") == expected })
}

test "four days traded for nights with a rostered break are paid as worked" with scenarios {
  shifts = [
    "1,,Gate,2027-01-04 09:00,17:00",
    "1,,Gate,2027-01-05 09:00,17:00",
    "1,,Gate,2027-01-06 09:00,17:00",
    "1,,Gate,2027-01-07 09:00,17:00",
    "2,,Gate,2027-01-04 19:00,01:00",
    "2,,Gate,2027-01-05 01:30,07:00",
    "2,,Gate,2027-01-05 19:00,01:00",
    "2,,Gate,2027-01-06 01:30,07:00",
    "2,,Gate,2027-01-06 19:00,01:00",
    "2,,Gate,2027-01-07 01:30,07:00",
    "2,,Gate,2027-01-07 19:00,01:00",
    "2,,Gate,2027-01-08 01:30,07:00",
  ]
  taps = [
    "2 09:00 17:00 5: 09:00 17:00 6: 09:00 17:00 7: 09:00 17:00",
    "1 19:00 5: 01:00 01:30 07:00 19:00 6: 01:00 01:30 07:00 19:00",
    "1 7: 01:00 01:30 07:00 19:00 8: 01:00 01:30 07:00",
  ]
  expected = timesheet_of([
    "1,,swap,2027-01-04 19:00,2027-01-05 01:00,360,Gate,2,",
    "1,,swap,2027-01-05 01:30,2027-01-05 07:00,330,Gate,2,",
    "1,,cover,2027-01-05 19:00,2027-01-06 01:00,360,Gate,2,",
    "1,,swap,2027-01-06 01:30,2027-01-06 07:00,330,Gate,2,",
    "1,,cover,2027-01-06 19:00,2027-01-07 01:00,360,Gate,2,",
    "1,,swap,2027-01-07 01:30,2027-01-07 07:00,330,Gate,2,",
    "1,,cover,2027-01-07 19:00,2027-01-08 01:00,360,Gate,2,",
    "1,,cover,2027-01-08 01:30,2027-01-08 07:00,330,Gate,2,",
    "2,,swap,2027-01-04 09:00,2027-01-04 17:00,480,Gate,1,",
    "2,,swap,2027-01-05 09:00,2027-01-05 17:00,480,Gate,1,",
    "2,,swap,2027-01-06 09:00,2027-01-06 17:00,480,Gate,1,",
    "2,,swap,2027-01-07 09:00,2027-01-07 17:00,480,Gate,1,",
  ])
  with_tool(() => { expect run_week(shifts, taps, "--timesheet") == expected })
}

test "a forgotten punch on another day doesn't prevent a trade" with scenarios {
  shifts = days_and_nights + ["101,Ann,Ward,2027-01-09 07:00,19:00"]
  taps = [
    "101 19:00 5: 01:00 01:30 07:00 19:00 6: 01:00 01:30 07:00 9: 07:00",
    "102 07:00 12:00 12:30 19:00 5: 07:00 12:00 12:30 19:00",
  ]
  expected = timesheet_of([
    "101,Ann,swap,2027-01-04 19:00,2027-01-05 01:00,360,Ward,102,",
    "101,Ann,swap,2027-01-05 01:30,2027-01-05 07:00,330,Ward,102,",
    "101,Ann,swap,2027-01-05 19:00,2027-01-06 01:00,360,Ward,102,",
    "101,Ann,swap,2027-01-06 01:30,2027-01-06 07:00,330,Ward,102,",
    "101,Ann,missing exit,,,,,,2027-01-09 07:00",
    "102,Bob,swap,2027-01-04 07:00,2027-01-04 12:00,300,Ward,101,",
    "102,Bob,swap,2027-01-04 12:30,2027-01-04 19:00,390,Ward,101,",
    "102,Bob,swap,2027-01-05 07:00,2027-01-05 12:00,300,Ward,101,",
    "102,Bob,swap,2027-01-05 12:30,2027-01-05 19:00,390,Ward,101,",
  ])
  with_tool(() => { expect run_week(shifts, taps, "--timesheet") == expected })
}

test "one person who moves to nights keeps their flags" with scenarios {
  shifts = days_and_nights + ["101,Ann,Ward,2027-01-06 07:00,19:00"]
  taps = ["101 19:00 5: 07:00 19:00 6: 07:00", "102 19:00 5: 07:00 19:00 6: 07:00"]
  expected = timesheet_of([
    "101,Ann,missing entry,,,,,,2027-01-04 19:00",
    "101,Ann,own,2027-01-05 07:00,2027-01-05 19:00,720,Ward,101,",
    "101,Ann,missing exit,,,,,,2027-01-06 07:00",
    "102,Bob,own,2027-01-04 19:00,2027-01-05 07:00,720,Ward,102,",
    "102,Bob,own,2027-01-05 19:00,2027-01-06 07:00,720,Ward,102,",
  ])
  with_tool(() => { expect run_week(shifts, taps, "--timesheet") == expected })
}
