// What --margin counts as part of a shift.
import server/scenarios
import ../helpers/command {
  ann_at_desk, ann_at_gate, corrected, corrected_timesheet, run_week, timesheet_of, with_from,
  with_tool, write_corrections,
}

const desk_days: [Str] = [
  "101,Ann,Desk,2027-01-04 09:00,17:00",
  "101,Ann,Desk,2027-01-05 09:00,17:00",
  "101,Ann,Desk,2027-01-06 09:00,17:00",
  "101,Ann,Desk,2027-01-07 09:00,17:00",
]

test "with a margin, an ordinary shift is one row" with scenarios {
  expected = timesheet_of(["101,Ann,own,2027-01-04 08:50,2027-01-04 17:12,502,Desk,101,"])
  with_tool(() => {
    expect run_week([ann_at_desk], ["101 08:50 17:12"], "--timesheet --margin 15") == expected
  })
}

test "a margin of 0, which is the default, moves nothing" with scenarios {
  expected = timesheet_of([
    "101,Ann,unscheduled,2027-01-04 08:59,2027-01-04 09:00,1,,,",
    "101,Ann,own,2027-01-04 09:00,2027-01-04 17:00,480,Desk,101,",
    "101,Ann,unscheduled,2027-01-04 17:00,2027-01-04 17:01,1,,,",
  ])
  with_tool(() => {
    expect run_week([ann_at_desk], ["101 08:59 17:01"], "--timesheet --margin 0") == expected
    expect run_week([ann_at_desk], ["101 08:59 17:01"], "--timesheet") == expected
  })
}

test "an end that's one minute over the margin keeps its row" with scenarios {
  taps = ["101 08:45 17:16 5: 08:44 12:00 12:30 17:15"]
  expected = timesheet_of([
    "101,Ann,own,2027-01-04 08:45,2027-01-04 17:00,495,Desk,101,",
    "101,Ann,unscheduled,2027-01-04 17:00,2027-01-04 17:16,16,,,",
    "101,Ann,unscheduled,2027-01-05 08:44,2027-01-05 09:00,16,,,",
    "101,Ann,own,2027-01-05 09:00,2027-01-05 12:00,180,Desk,101,",
    "101,Ann,own,2027-01-05 12:30,2027-01-05 17:15,285,Desk,101,",
  ])
  with_tool(() => {
    expect run_week(desk_days[..2], taps, "--timesheet --margin 15") == expected
  })
}

test "the margin hides no lateness, overtime or missing punch" with scenarios {
  taps = ["101 08:50 17:12 5: 09:10 17:10 6: 08:52 18:30 7: 08:51"]
  expected = """
    Roster:  4 shifts, 2027-01-04 09:00 to 2027-01-07 17:00
    Clock:   7 punches, 2027-01-04 08:50 to 2027-01-07 08:51
    Ignored: 0 double taps

    Missing punches
      Thu 7 Jan 08:51  Ann (101)  clocked in, but no exit

    Late, early or away
      Tue 5 Jan 09:00-17:00  Desk  Ann (101)  10m late, in at 09:10

    Unscheduled work
      Wed 6 Jan 17:00-18:30  Ann (101)  1h 30m  stayed on after Desk

    Empty posts
      Tue 5 Jan 09:00-09:10  Desk  10m     empty
      Thu 7 Jan 09:00-17:00  Desk  8h 00m  unconfirmed: a punch is missing

    Totals by post
            Empty  Unconfirmed
      Desk    10m       8h 00m

    Totals by person
                 Rostered   Worked  Own shifts  Others'  Unscheduled
      Ann (101)   32h 00m  26h 00m     24h 30m        -       1h 30m  1 punch missing

    """
  with_tool(() => { expect run_week(desk_days, taps, "--margin 15") == expected })
}

test "after a swap, the margin counts under Others' and not in the swap's minutes" with scenarios {
  shifts = [ann_at_gate, "102,Bob,Gate,2027-01-05 06:00,14:00"]
  expected = """
    Roster:  2 shifts, 2027-01-04 06:00 to 2027-01-05 14:00
    Clock:   4 punches, 2027-01-04 05:50 to 2027-01-05 14:20
    Ignored: 0 double taps

    Likely swaps
      1.  Mon 4 Jan 06:00-14:00  Gate  Bob (102) worked 8h 00m of it for Ann (101)
          Tue 5 Jan 06:00-14:00  Gate  Ann (101) worked 8h 00m of it for Bob (102)

    Unscheduled work
      Tue 5 Jan 14:00-14:20  Ann (101)  20m  stayed on after Gate

    Totals by post
            Empty  Unconfirmed
      Gate      -            -

    Totals by person
                 Rostered  Worked  Own shifts  Others'  Unscheduled
      Ann (101)    8h 00m  8h 28m           -   8h 08m          20m
      Bob (102)    8h 00m  8h 17m           -   8h 17m            -

    """
  with_tool(() => {
    expect run_week(shifts, ["102 05:50 14:07", "101 5: 05:52 14:20"], "--margin 15") == expected
  })
}

test "a shift that's only covered has no margin" with scenarios {
  shifts = ["102,Bob,Gate,2027-01-04 06:00,14:00", "103,Cy,Gate,2027-01-05 06:00,14:00"]
  expected = timesheet_of([
    "103,Cy,unscheduled,2027-01-04 05:50,2027-01-04 06:00,10,,,",
    "103,Cy,cover,2027-01-04 06:00,2027-01-04 14:00,480,Gate,102,",
    "103,Cy,unscheduled,2027-01-04 14:00,2027-01-04 14:10,10,,,",
    "103,Cy,own,2027-01-05 05:50,2027-01-05 14:10,500,Gate,103,",
  ])
  with_tool(() => {
    expect run_week(shifts, ["103 05:50 14:10 5: 05:50 14:10"], "--timesheet --margin 10")
      == expected
  })
}

test "a shift that was taken has a margin, and its row keeps its corrections" with scenarios {
  shifts = ["102,Bob,Gate,2027-01-04 22:00,06:00", "103,Cy,Gate,2027-01-06 22:00,06:00"]
  taps = ["103 21:49 21:50 6: 21:57 7: 05:50"]
  expected = corrected_timesheet([
    "103,Cy,own,2027-01-04 21:49,2027-01-05 06:08,499,Gate,103,,2 3",
    "103,Cy,own,2027-01-06 21:57,2027-01-07 05:50,473,Gate,103,,",
  ])
  with_tool(() => {
    write_corrections(
      ["103,took,2027-01-04 22:00,102,agreed on Friday", "103,out,2027-01-05 06:08,,door log"],
      with_from,
    )
    expect run_week(shifts, taps, "{corrected} --timesheet --margin 15") == expected
  })
}

test "cover within the margin keeps its row, and the rest goes to the shift" with scenarios {
  shifts = [ann_at_gate, "102,Bob,Gate,2027-01-04 14:00,22:00"]
  taps = ["101 06:00 13:55", "102 13:50 22:00"]
  expected = timesheet_of([
    "101,Ann,own,2027-01-04 06:00,2027-01-04 13:55,475,Gate,101,",
    "102,Bob,own,2027-01-04 13:50,2027-01-04 13:55,5,Gate,102,",
    "102,Bob,cover,2027-01-04 13:55,2027-01-04 14:00,5,Gate,101,",
    "102,Bob,own,2027-01-04 14:00,2027-01-04 22:00,480,Gate,102,",
  ])
  with_tool(() => {
    expect run_week(shifts, taps, "--timesheet --margin 15") == expected
  })
}

test "time in a margin doesn't fill a post" with scenarios {
  shifts = [ann_at_gate, "102,Bob,Gate,2027-01-04 14:00,22:00"]
  with_tool(() => {
    expect run_week(shifts, ["101 06:00", "102 13:50 22:00"], "--margin 15")
      .contains("06:00-14:00  Gate  8h 00m  unconfirmed")
  })
}

test "unscheduled work that follows a margin still says what it was next to" with scenarios {
  with_tool(() => {
    write_corrections(["101,in,2027-01-04 17:10,called back", "101,out,2027-01-04 19:00,seen"])
    expect run_week([ann_at_desk], ["101 09:00 17:10 17:10"], "{corrected} --margin 15")
      .contains("17:10-19:00  Ann (101)  1h 50m  stayed on after Desk")
  })
}
