// The corrections that are about punches: `void`, `in` and `out`.
import server/scenarios
import ../helpers/command {
  ann_at_desk, ann_at_gate, corrected, corrected_timesheet, days_and_nights, double_shift, run_week,
  with_tool, write_corrections,
}

test "a file with no corrections only adds the timesheet's column" with scenarios {
  taps = ["101 06:00 14:00"]
  with_tool(() => {
    write_corrections([])
    expect run_week([ann_at_gate], taps, corrected) == run_week([ann_at_gate], taps)
    expect run_week([ann_at_gate], taps, "{corrected} --timesheet")
      == corrected_timesheet(["101,Ann,own,2027-01-04 06:00,2027-01-04 14:00,480,Gate,101,,"])
  })
}

test "voided punches are listed, and only the heading still counts them" with scenarios {
  expected = """
    Roster:  1 shift, 2027-01-04 06:00 to 2027-01-04 14:00
    Clock:   4 punches, 2027-01-04 06:00 to 2027-01-04 23:00
    Ignored: 0 double taps

    Corrections
      2.  Mon 4 Jan 23:00  205        void  a test card
      4.  Mon 4 Jan 10:00  Ann (101)  void  stray tap

    No differences from the roster to list.

    Totals by post
            Empty  Unconfirmed
      Gate      -            -

    Totals by person
                 Rostered  Worked  Own shifts  Others'  Unscheduled
      Ann (101)    8h 00m  8h 00m      8h 00m        -            -
      205               -       -           -        -            -

    """
  with_tool(() => {
    write_corrections([
      "205,void,2027-01-04 23:00,a test card",
      "",
      "101,void,2027-01-04 10:00,stray tap",
    ])
    expect run_week([ann_at_gate], ["101 06:00 10:00 14:00", "205 23:00"], corrected) == expected
  })
}

test "a void strikes out one punch, and its row comes first in its minute" with scenarios {
  expected = corrected_timesheet([
    "101,Ann,void,,,,,,2027-01-04 06:00,3",
    "101,Ann,own,2027-01-04 06:00,2027-01-04 14:00,480,Gate,101,,",
    "101,Ann,void,,,,,,2027-01-04 13:58,2",
  ])
  with_tool(() => {
    write_corrections(["101,void,2027-01-04 13:58,too soon", "101,void,2027-01-04 06:00,twice"])
    expect run_week([ann_at_gate], ["101 06:00 06:00 13:58 14:00"], "{corrected} --timesheet")
      == expected
  })
}

test "voids apply first, wherever they are in the file" with scenarios {
  with_tool(() => {
    write_corrections(["101,out,2027-01-04 14:00,door log", "101,void,2027-01-04 14:00,Bob's tap"])
    expect run_week([ann_at_gate], ["101 06:00 14:00"], corrected).contains("added out")
    expect run_week([ann_at_gate], ["101 06:00 14:00 14:00"], corrected).contains("marked out")
  })
}

test "added punches are listed, and each row of their stretches is marked" with scenarios {
  shifts = ["104,Dee,Desk,2027-01-04 09:00,17:00", "104,Dee,Desk,2027-01-05 09:00,17:00"]
  taps = ["104 09:00 12:00 17:00 5: 08:57"]
  expected = """
    Roster:  2 shifts, 2027-01-04 09:00 to 2027-01-05 17:00
    Clock:   4 punches, 2027-01-04 09:00 to 2027-01-05 08:57
    Ignored: 0 double taps

    Corrections
      2.  Tue 5 Jan 17:02  Dee (104)  added out  door log
      3.  Mon 4 Jan 12:30  Dee (104)  added in   back from lunch

    Empty posts
      Mon 4 Jan 12:00-12:30  Desk  30m  empty

    Totals by post
            Empty  Unconfirmed
      Desk    30m            -

    Totals by person
                 Rostered   Worked  Own shifts  Others'  Unscheduled
      Dee (104)   16h 00m  15h 35m     15h 30m        -           5m

    """
  with_tool(() => {
    write_corrections([
      "104,out,2027-01-05 17:02,door log",
      "104,in,2027-01-04 12:30,back from lunch",
    ])
    expect run_week(shifts, taps, corrected) == expected
    expect run_week(shifts, taps, "{corrected} --timesheet") == corrected_timesheet([
      "104,Dee,own,2027-01-04 09:00,2027-01-04 12:00,180,Desk,104,,",
      "104,Dee,own,2027-01-04 12:30,2027-01-04 17:00,270,Desk,104,,3",
      "104,Dee,unscheduled,2027-01-05 08:57,2027-01-05 09:00,3,,,,2",
      "104,Dee,own,2027-01-05 09:00,2027-01-05 17:00,480,Desk,104,,2",
      "104,Dee,unscheduled,2027-01-05 17:00,2027-01-05 17:02,2,,,,2",
    ])
  })
}

test "an in and an out are a stretch of any length, and a lone in is flagged" with scenarios {
  expected = corrected_timesheet([
    "101,Ann,own,2027-01-04 06:00,2027-01-04 14:00,480,Gate,101,,2 3",
    "101,Ann,unscheduled,2027-01-04 14:00,2027-01-05 02:00,720,,,,2 3",
    "101,Ann,unscheduled,2027-01-06 09:00,2027-01-06 09:04,4,,,,4 5",
    "101,Ann,missing exit,,,,,,2027-01-07 09:00,6",
  ])
  with_tool(() => {
    write_corrections([
      "101,in,2027-01-04 06:00,snowed in",
      "101,out,2027-01-05 02:00,snowed in",
      "101,in,2027-01-06 09:00,reset the alarm",
      "101,out,2027-01-06 09:04,reset the alarm",
      "101,in,2027-01-07 09:00,called in",
    ])
    expect run_week([ann_at_gate], ["101 06:00 06:01 5: 02:00"], "{corrected} --timesheet")
      == expected
  })
}

test "a marked punch rejects a trade that never happened" with scenarios {
  shifts = days_and_nights.map(shift => shift.replace("Ward", "Gate"))
  expected = """
    Roster:  4 shifts, 2027-01-04 07:00 to 2027-01-06 07:00
    Clock:   4 punches, 2027-01-04 19:00 to 2027-01-05 19:00
    Ignored: 0 double taps

    Corrections
      2.  Mon 4 Jan 19:00  Ann (101)  marked out  seen leaving

    Missing punches
      Mon 4 Jan 19:00  Ann (101)  clocked out, but no entry
      Tue 5 Jan 07:00  Ann (101)  clocked in, but no exit
      Tue 5 Jan 07:00  Bob (102)  clocked out, but no entry
      Tue 5 Jan 19:00  Bob (102)  clocked in, but no exit

    Empty posts
      Mon 4 Jan 07:00 to Wed 6 Jan 07:00  Gate  48h 00m  unconfirmed: a punch is missing

    Totals by post
            Empty  Unconfirmed
      Gate      -      48h 00m

    Totals by person
                 Rostered  Worked  Own shifts  Others'  Unscheduled
      Ann (101)   24h 00m       -           -        -            -  2 punches missing
      Bob (102)   24h 00m       -           -        -            -  2 punches missing

    """
  with_tool(() => {
    (roster_rows, taps) =
      (shifts.map(shift => shift[..]), ["101 19:00 5: 07:00", "102 5: 07:00 19:00"])
    write_corrections(["101,out,2027-01-04 19:00,seen leaving"])
    expect run_week(roster_rows, taps, corrected) == expected
    write_corrections(["101,in,2027-01-04 19:00,seen coming"])
    expect run_week(roster_rows, taps, corrected).contains("Ann (101) worked 12h 00m of it for Bob")
  })
}

test "where two stretches meet, a correction marks just the one that it's for" with scenarios {
  (action, first, second) = each(("out", "2", ""), ("in", "", "2"))
  expected = corrected_timesheet([
    "101,Ann,own,2027-01-04 06:00,2027-01-04 14:00,480,Gate,101,,{first}",
    "101,Ann,own,2027-01-04 14:00,2027-01-04 22:00,480,Desk,101,,{second}",
  ])
  with_tool(() => {
    write_corrections(["101,{action},2027-01-04 14:00,seen"])
    expect run_week(double_shift, ["101 06:00 14:00 14:00 22:00"], "{corrected} --timesheet")
      == expected
  })
}

test "an out doesn't replace a clock punch just before it, until that's voided" with scenarios {
  out = "101,out,2027-01-04 17:02,door log"
  with_tool(() => {
    write_corrections([out])
    expect run_week([ann_at_desk], ["101 09:00 17:00"], corrected).contains("1 punch missing")
    write_corrections([out, "101,void,2027-01-04 17:00,went back"])
    expect run_week([ann_at_desk], ["101 09:00 17:00"], "{corrected} --timesheet")
      == corrected_timesheet([
        "101,Ann,own,2027-01-04 09:00,2027-01-04 17:00,480,Desk,101,,2",
        "101,Ann,void,,,,,,2027-01-04 17:00,3",
        "101,Ann,unscheduled,2027-01-04 17:00,2027-01-04 17:02,2,,,,2",
      ])
  })
}

test "where two shifts meet, a tap just after an in counts until it's voided" with scenarios {
  (came, taps) = ("101,in,2027-01-04 14:00,seen", "101 14:01 22:00")
  with_tool(() => {
    write_corrections([came])
    expect run_week(double_shift, [taps], corrected)
      .contains("14:00  Ann (101)  clocked in, but no exit")
    write_corrections([came, "101,void,2027-01-04 14:01,tapped again"])
    expect run_week(double_shift, [taps], "{corrected} --timesheet") == corrected_timesheet([
      "101,Ann,own,2027-01-04 14:00,2027-01-04 22:00,480,Desk,101,,2",
      "101,Ann,void,,,,,,2027-01-04 14:01,3",
    ])
  })
}
