// Long days, and how long a stretch is believed.
import server/scenarios
import ../helpers/command { ann_at_desk, run_week, timesheet_of, with_tool }

test "a stretch is believed up to --longest hours" with scenarios {
  with_tool(() => {
    expect run_week([], ["205 08:00 18:00", "206 08:00 18:01"], "--timesheet --longest 10")
      == timesheet_of([
        "205,,unscheduled,2027-01-04 08:00,2027-01-04 18:00,600,,,",
        "206,,missing entry or exit,,,,,,2027-01-04 08:00",
        "206,,missing entry or exit,,,,,,2027-01-04 18:01",
      ])
  })
}

test "a short --longest still believes one's own long shift" with scenarios {
  shifts = ["101,Ann,Gate,2027-01-04 07:00,19:00"]
  taps = ["101 07:00 19:00", "205 08:00 18:00", "206 10:00 20:01"]
  expected = timesheet_of([
    "101,Ann,own,2027-01-04 07:00,2027-01-04 19:00,720,Gate,101,",
    "205,,unscheduled,2027-01-04 08:00,2027-01-04 18:00,600,,,",
    "206,,missing entry or exit,,,,,,2027-01-04 10:00",
    "206,,missing entry or exit,,,,,,2027-01-04 20:01",
  ])
  with_tool(() => {
    expect run_week(shifts, taps, "--timesheet --longest 10") == expected
  })
}

test "a short --longest still believes a stretch that matches somebody's shift" with scenarios {
  with_tool(() => {
    expect run_week([ann_at_desk], ["205 09:00 17:05"], "--timesheet --longest 8") == timesheet_of([
      "205,,cover,2027-01-04 09:00,2027-01-04 17:00,480,Desk,101,",
      "205,,unscheduled,2027-01-04 17:00,2027-01-04 17:05,5,,,",
    ])
  })
}

test "three double shifts running are paid as worked" with scenarios {
  shifts = [
    "1,,Gate,2027-01-04 06:00,14:00",
    "1,,Gate,2027-01-05 06:00,14:00",
    "1,,Gate,2027-01-06 06:00,14:00",
    "2,,Gate,2027-01-04 14:00,22:00",
    "2,,Gate,2027-01-05 14:00,22:00",
    "2,,Gate,2027-01-06 14:00,22:00",
  ]
  taps = ["1 06:00 22:00 5: 06:00 22:00 6: 06:00 22:00"]
  expected = timesheet_of([
    "1,,own,2027-01-04 06:00,2027-01-04 14:00,480,Gate,1,",
    "1,,cover,2027-01-04 14:00,2027-01-04 22:00,480,Gate,2,",
    "1,,own,2027-01-05 06:00,2027-01-05 14:00,480,Gate,1,",
    "1,,cover,2027-01-05 14:00,2027-01-05 22:00,480,Gate,2,",
    "1,,own,2027-01-06 06:00,2027-01-06 14:00,480,Gate,1,",
    "1,,cover,2027-01-06 14:00,2027-01-06 22:00,480,Gate,2,",
  ])
  with_tool(() => { expect run_week(shifts, taps, "--timesheet") == expected })
}

test "long days of overtime are paid as worked, beside a forgotten punch" with scenarios {
  shifts = [
    "1,,Gate,2027-01-04 06:00,14:00",
    "1,,Gate,2027-01-05 06:00,14:00",
    "1,,Gate,2027-01-06 06:00,14:00",
    "2,,Desk,2027-01-04 14:00,22:00",
    "2,,Desk,2027-01-05 14:00,22:00",
    "2,,Desk,2027-01-06 14:00,22:00",
    "2,,Desk,2027-01-08 14:00,22:00",
  ]
  taps = [
    "1 05:56 21:04 5: 05:56 21:04 6: 05:56 21:04",
    "2 06:02 22:00 5: 06:02 22:00 6: 06:02 22:00 8: 14:00",
  ]
  expected = timesheet_of([
    "1,,unscheduled,2027-01-04 05:56,2027-01-04 06:00,4,,,",
    "1,,own,2027-01-04 06:00,2027-01-04 14:00,480,Gate,1,",
    "1,,unscheduled,2027-01-04 14:00,2027-01-04 21:04,424,,,",
    "1,,unscheduled,2027-01-05 05:56,2027-01-05 06:00,4,,,",
    "1,,own,2027-01-05 06:00,2027-01-05 14:00,480,Gate,1,",
    "1,,unscheduled,2027-01-05 14:00,2027-01-05 21:04,424,,,",
    "1,,unscheduled,2027-01-06 05:56,2027-01-06 06:00,4,,,",
    "1,,own,2027-01-06 06:00,2027-01-06 14:00,480,Gate,1,",
    "1,,unscheduled,2027-01-06 14:00,2027-01-06 21:04,424,,,",
    "2,,unscheduled,2027-01-04 06:02,2027-01-04 14:00,478,,,",
    "2,,own,2027-01-04 14:00,2027-01-04 22:00,480,Desk,2,",
    "2,,unscheduled,2027-01-05 06:02,2027-01-05 14:00,478,,,",
    "2,,own,2027-01-05 14:00,2027-01-05 22:00,480,Desk,2,",
    "2,,unscheduled,2027-01-06 06:02,2027-01-06 14:00,478,,,",
    "2,,own,2027-01-06 14:00,2027-01-06 22:00,480,Desk,2,",
    "2,,missing exit,,,,,,2027-01-08 14:00",
  ])
  with_tool(() => { expect run_week(shifts, taps, "--timesheet") == expected })
}

test "early shifts, forgotten exits and a split shift aren't long days" with scenarios {
  shifts = [
    "1,,Gate,2027-01-04 14:00,22:00",
    "1,,Gate,2027-01-05 14:00,22:00",
    "1,,Gate,2027-01-06 14:00,22:00",
    "2,,Desk,2027-01-08 14:00,22:00",
    "2,,Desk,2027-01-09 06:00,14:00",
    "3,,Bus,2027-01-10 06:00,10:00",
    "3,,Bus,2027-01-10 17:00,21:00",
  ]
  taps = ["1 06:00 14:00 5: 06:00 14:00 6: 06:00 14:00", "2 8: 14:00 9: 06:00", "3 10: 06:00 21:00"]
  expected = timesheet_of([
    "1,,unscheduled,2027-01-04 06:00,2027-01-04 14:00,480,,,",
    "1,,unscheduled,2027-01-05 06:00,2027-01-05 14:00,480,,,",
    "1,,unscheduled,2027-01-06 06:00,2027-01-06 14:00,480,,,",
    "2,,missing exit,,,,,,2027-01-08 14:00",
    "2,,missing exit,,,,,,2027-01-09 06:00",
    "3,,missing exit,,,,,,2027-01-10 06:00",
    "3,,missing entry,,,,,,2027-01-10 21:00",
  ])
  with_tool(() => { expect run_week(shifts, taps, "--timesheet") == expected })
}

test "working straight through two close shifts is paid" with scenarios {
  shifts = [
    "1,,Desk,2027-01-04 08:00,14:00",
    "1,,Desk,2027-01-04 14:15,21:00",
    "2,,Gate,2027-01-05 06:00,14:00",
    "2,,Gate,2027-01-05 14:30,22:00",
    "3,,Dock,2027-01-06 06:00,14:00",
    "3,,Dock,2027-01-06 15:00,23:00",
  ]
  taps = ["1 08:00 21:01", "2 5: 05:55 22:05", "3 6: 06:00 23:00"]
  expected = timesheet_of([
    "1,,own,2027-01-04 08:00,2027-01-04 14:00,360,Desk,1,",
    "1,,unscheduled,2027-01-04 14:00,2027-01-04 14:15,15,,,",
    "1,,own,2027-01-04 14:15,2027-01-04 21:00,405,Desk,1,",
    "1,,unscheduled,2027-01-04 21:00,2027-01-04 21:01,1,,,",
    "2,,unscheduled,2027-01-05 05:55,2027-01-05 06:00,5,,,",
    "2,,own,2027-01-05 06:00,2027-01-05 14:00,480,Gate,2,",
    "2,,unscheduled,2027-01-05 14:00,2027-01-05 14:30,30,,,",
    "2,,own,2027-01-05 14:30,2027-01-05 22:00,450,Gate,2,",
    "2,,unscheduled,2027-01-05 22:00,2027-01-05 22:05,5,,,",
    "3,,own,2027-01-06 06:00,2027-01-06 14:00,480,Dock,3,",
    "3,,unscheduled,2027-01-06 14:00,2027-01-06 15:00,60,,,",
    "3,,own,2027-01-06 15:00,2027-01-06 23:00,480,Dock,3,",
  ])
  with_tool(() => { expect run_week(shifts, taps, "--timesheet") == expected })
}
