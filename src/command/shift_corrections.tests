// The corrections that are about shifts: `took` and `no-swap`.
import server/scenarios
import ../helpers/command {
  ann_at_desk, ann_at_gate, corrected, corrected_timesheet, double_shift, run_week, with_from,
  with_tool, write_corrections,
}

test "a shift that was taken is the taker's own, lateness and all" with scenarios {
  shifts = ["101,Ann,Ward,2027-01-04 07:00,15:00", "102,Bob,Ward,2027-01-04 13:00,21:00"]
  expected = """
    Roster:  2 shifts, 2027-01-04 07:00 to 2027-01-04 21:00
    Clock:   4 punches, 2027-01-04 07:00 to 2027-01-04 21:00
    Ignored: 0 double taps

    Corrections
      2.  Mon 4 Jan 07:00  Bob (102)  took from Ann (101)  agreed on Friday
      3.  Mon 4 Jan 13:00  Ann (101)  took from Bob (102)  agreed on Friday

    Late, early or away
      Mon 4 Jan 13:00-21:00  Ward  Ann (101)  20m late, in at 13:20

    Totals by post
            Empty  Unconfirmed
      Ward      -            -

    Totals by person
                 Rostered  Worked  Own shifts  Others'  Unscheduled
      Ann (101)    8h 00m  7h 40m      7h 40m        -            -
      Bob (102)    8h 00m  8h 00m      8h 00m        -            -

    """
  with_tool(() => {
    write_corrections(
      [
        "102,took,2027-01-04 07:00,101,agreed on Friday",
        "101,took,2027-01-04 13:00,102,agreed on Friday",
      ],
      with_from,
    )
    expect run_week(shifts, ["102 07:00 15:00", "101 13:20 21:00"], corrected) == expected
  })
}

test "taking a shift earns no minutes, and moves no name" with scenarios {
  with_tool(() => {
    write_corrections(
      ["205,took,2027-01-04 06:00,101,asked", "205,void,2027-01-04 23:00,x,stray"],
      with_from,
    )
    shown = run_week([ann_at_gate], ["205 23:00"], corrected)
    expect shown.contains("Mon 4 Jan 06:00-14:00  Gate  205  not covered")
    expect shown.ends_with(
      "  Ann (101)         -       -           -        -            -\n"
        + "  205          8h 00m       -           -        -            -\n"
    )
  })
}

test "a row has the corrections of its shift and of its stretch" with scenarios {
  shifts =
    double_shift + ["102,Bob,Desk,2027-01-05 14:00,22:00", "103,Cy,Gate,2027-01-05 06:00,14:00"]
  taps = ["101 06:00 14:00 14:01", "102 5: 14:00 22:00", "103 14:00 5: 06:00 10:00 14:00"]
  expected = corrected_timesheet([
    "101,Ann,own,2027-01-04 06:00,2027-01-04 14:00,480,Gate,101,,",
    "102,Bob,own,2027-01-05 14:00,2027-01-05 22:00,480,Desk,102,,",
    "103,Cy,own,2027-01-04 14:00,2027-01-04 22:00,480,Desk,103,,2 4",
    "103,Cy,own,2027-01-05 06:00,2027-01-05 14:00,480,Gate,103,,",
    "103,Cy,void,,,,,,2027-01-05 10:00,3",
  ])
  with_tool(() => {
    write_corrections(
      [
        "103,took,2027-01-04 14:00,101,Ann went home",
        "103,void,2027-01-05 10:00,,showing a visitor the clock",
        "103,out,2027-01-04 22:00,,door log",
      ],
      with_from,
    )
    expect run_week(shifts, taps, "{corrected} --timesheet") == expected
  })
}

test "a taken shift gets the minutes that it shares with a rostered one" with scenarios {
  shifts = [
    "1,,Desk,2027-01-04 09:00,17:00",
    "1,,Desk,2027-01-05 09:00,17:00",
    "2,,Gate,2027-01-04 09:00,17:00",
    "2,,Gate,2027-01-05 12:00,16:00",
  ]
  taps = ["1 09:00 17:00 5: 09:00 17:00"]
  expected = corrected_timesheet([
    "1,,own,2027-01-04 09:00,2027-01-04 17:00,480,Gate,1,,2",
    "1,,own,2027-01-05 09:00,2027-01-05 12:00,180,Desk,1,,",
    "1,,own,2027-01-05 12:00,2027-01-05 16:00,240,Gate,1,,3",
    "1,,own,2027-01-05 16:00,2027-01-05 17:00,60,Desk,1,,",
  ])
  with_tool(() => {
    write_corrections(
      [
        "1,took,2027-01-04 09:00,2,moved to the gate",
        "1,took,2027-01-05 12:00,2,moved to the gate",
      ],
      with_from,
    )
    expect run_week(shifts, taps, "{corrected} --timesheet") == expected
  })
}

test "a took that double-books somebody is listed, and leaves their post empty" with scenarios {
  shifts = [ann_at_desk, "102,Bob,Gate,2027-01-04 09:00,17:00"]
  with_tool(() => {
    write_corrections(["101,took,2027-01-04 09:00,102,moved to the gate"], with_from)
    shown = run_week(shifts, ["101 09:00 17:00"], corrected)
    expect shown.contains("Empty posts\n  Mon 4 Jan 09:00-17:00  Desk  8h 00m  empty\n\n")
    expect shown.contains("Double bookings on the roster")
    expect run_week(shifts, ["101 09:00 17:00", "205 09:00 17:00"], "{corrected} --timesheet")
      == corrected_timesheet([
        "101,Ann,own,2027-01-04 09:00,2027-01-04 17:00,480,Gate,101,,2",
        "205,,cover,2027-01-04 09:00,2027-01-04 17:00,480,Desk,101,,",
      ])
  })
}

test "the gap before a taken shift is listed like the gap before a rostered one" with scenarios {
  shifts = [ann_at_gate, "102,Bob,Desk,2027-01-04 14:30,22:00"]
  with_tool(() => {
    write_corrections(["101,took,2027-01-04 14:30,102,Bob is ill"], with_from)
    expect run_week(shifts, ["101 06:00 22:00"], corrected)
      .contains("14:00-14:30  Ann (101)  30m  stayed on after Gate")
  })
}

test "a shift that's kept out of swaps can still be covered" with scenarios {
  shifts = [ann_at_gate, "102,Bob,Gate,2027-01-05 06:00,14:00"]
  taps = ["102 06:00 14:00", "101 5: 06:00 14:00"]
  expected = """
    Roster:  2 shifts, 2027-01-04 06:00 to 2027-01-05 14:00
    Clock:   4 punches, 2027-01-04 06:00 to 2027-01-05 14:00
    Ignored: 0 double taps

    Corrections
      2.  Mon 4 Jan 06:00  Ann (101)  no-swap  off sick

    Cover
      Mon 4 Jan 06:00-14:00  Gate  cover for Ann (101)
                                     06:00-14:00 Bob (102), 8h 00m
      Tue 5 Jan 06:00-14:00  Gate  cover for Bob (102)
                                     06:00-14:00 Ann (101), 8h 00m

    Missed shifts
      Mon 4 Jan 06:00-14:00  Gate  Ann (101)  covered
      Tue 5 Jan 06:00-14:00  Gate  Bob (102)  covered

    Totals by post
            Empty  Unconfirmed
      Gate      -            -

    Totals by person
                 Rostered  Worked  Own shifts  Others'  Unscheduled
      Ann (101)    8h 00m  8h 00m           -   8h 00m            -
      Bob (102)    8h 00m  8h 00m           -   8h 00m            -

    """
  with_tool(() => {
    write_corrections(["101,no-swap,2027-01-04 06:00,off sick"])
    expect run_week(shifts, taps, corrected) == expected
    expect run_week(shifts, taps, "{corrected} --timesheet") == corrected_timesheet([
      "101,Ann,cover,2027-01-05 06:00,2027-01-05 14:00,480,Gate,102,,",
      "102,Bob,cover,2027-01-04 06:00,2027-01-04 14:00,480,Gate,101,,2",
    ])
  })
}
