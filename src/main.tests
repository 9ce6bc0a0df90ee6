// These tests run the real main on a simulated machine.
import server/scenarios { CommandResult, run_command, start_command, write_file }
import ./helpers/command {
  ann_at_desk, ann_at_gate, corrected, corrected_timesheet, run_week, timesheet_of, with_from,
  with_tool, write_corrections, write_week,
}

const roster = """
  badge,name,post,start,end
  1,Ann,Gate,2027-10-30 22:00,06:00
  2,=Bob,Desk,2027-10-31 06:00,14:00
  """

const punches = """
  badge,time
  2,2027-10-31 06:20
  1,2027-10-30 21:50
  1,2027-10-30 21:53
  1,2027-10-31 06:00
  """

const bad_punches = """
  badge,time
  1,2027-10-31 02:30
  1,\u{1b}[2J
  """

fn with_sample_files(scene: fn()) {
  files: [(Str, [u8])] = [("roster", roster), ("punches", punches), ("bad", bad_punches)]
  scenarios.run(main, autostart: false, files: files, scene)
}

test "the timesheet has every piece of work, and no time for a missing punch" with scenarios {
  expected = """
    badge,name,kind,start,end,minutes,post,rostered_badge,unpaired_punch
    1,Ann,unscheduled,2027-10-30 21:50,2027-10-30 22:00,10,,,
    1,Ann,own,2027-10-30 22:00,2027-10-31 06:00,540,Gate,1,
    "2","'=Bob","missing exit","","","","","","2027-10-31 06:20"

    """
  with_sample_files(() => {
    expect run_command("roster punches --timesheet --zone Europe/Berlin")
      == CommandResult { stdout: expected }
  })
}

test "the options change how punches are read" with scenarios {
  with_sample_files(() => {
    expect run_command("TZ=UTC roster punches --timesheet").stdout.contains(",480,Gate")
    expect run_command("roster punches --timesheet --double-tap 2").stdout
      .contains("exit,,,,,,2027-10-30 21:50")
  })
}

test "the report lists what's longer than the grace" with scenarios {
  with_sample_files(() => {
    expect run_command("roster punches --grace 9").stdout.contains("came early for Gate")
    expect not run_command("roster punches --grace 10").stdout.contains("came early for Gate")
  })
}

test "bad rows are named, and nothing is printed" with scenarios {
  expected = """
    shifts: bad:2: the time '2027-10-31 02:30' happens twice as the clocks go back, so it needs its UTC offset, like +01:00
    shifts: bad:3: the time '\u{fffd}[2J' isn't a date and time like 2027-01-04 06:00

    """
  with_sample_files(() => {
    expect run_command("roster bad --zone Europe/Berlin")
      == CommandResult { exit_code: 1, stderr: expected }
  })
}

test "a wrong command line exits with 2" with scenarios {
  with_sample_files(() => {
    expect run_command("roster x")
      == CommandResult { exit_code: 2, stderr: "shifts: x: no such file or folder\n" }
    expect run_command("roster punches --zone Mars")
      == CommandResult { exit_code: 2, stderr: "shifts: there's no time zone called 'Mars'\n" }
    expect run_command("roster").exit_code == 2
    expect run_command("roster punches --longest 0").exit_code == 2
    expect run_command("--help").stdout.contains("usage")
  })
}

test "a reader that goes away ends the tool with 141" with scenarios {
  with_sample_files(() => {
    process = start_command("roster punches")
    process.close_output()
    expect process.wait_for_exit(1m) == 141
  })
}

const example_roster: [u8] = embed "../example/roster.csv"
const example_punches: [u8] = embed "../example/punches.csv"
const example_report: [u8] = embed "../example/report.txt"

test "the README's example" with scenarios {
  files: [(Str, [u8])] = [("roster", example_roster), ("punches", example_punches)]
  scenarios.run(main, autostart: false, files: files, () => {
    expect run_command("roster punches") == CommandResult { stdout: example_report.utf8_lossy() }
    timesheet_text = run_command("roster punches --timesheet").stdout
    expect timesheet_text.contains("102,Bob,swap,2027-01-05 06:00,2027-01-05 14:00,480,Gate,101,")
    expect timesheet_text.contains("103,Cy,cover,2027-01-06 18:00,2027-01-06 22:00,240,Gate,102,")
  })
}

test "badges are listed by number, under the name on their earliest named shift" with scenarios {
  shifts = [
    "10,Later,Gate,2027-01-06 06:00,14:00",
    "10,Ann,Gate,2027-01-05 06:00,14:00",
    "10,,Gate,2027-01-04 06:00,14:00",
  ]
  expected = timesheet_of([
    "9,,missing entry or exit,,,,,,2027-01-04 06:00",
    "10,Ann,missing exit,,,,,,2027-01-04 06:00",
  ])
  with_tool(() => {
    expect run_week(shifts, ["10 06:00", "9 06:00"], "--timesheet") == expected
  })
}

test "unreadable corrections exit with 2, even beside bad punches" with scenarios {
  with_sample_files(() => {
    expect run_command("roster {each("punches", "bad")} --corrections x")
      == CommandResult { exit_code: 2, stderr: "shifts: x: no such file or folder\n" }
  })
}

const desk_days: [Str] = [
  "101,Ann,Desk,2027-01-04 09:00,17:00",
  "101,Ann,Desk,2027-01-05 09:00,17:00",
  "101,Ann,Desk,2027-01-06 09:00,17:00",
  "101,Ann,Desk,2027-01-07 09:00,17:00",
]

test "with a margin, an ordinary shift is one row" with scenarios {
  expected = timesheet_of(["101,Ann,own,2027-01-04 08:50,2027-01-04 17:12,502,Desk,101,"])
  with_tool(() => {
    expect run_week([ann_at_desk], ["101 08:50 17:12"], "--timesheet --margin 15") == expected
  })
}

test "an end that's one minute over the margin keeps its row" with scenarios {
  taps = ["101 08:45 17:16 5: 08:44 12:00 12:30 17:15"]
  expected = timesheet_of([
    "101,Ann,own,2027-01-04 08:45,2027-01-04 17:00,495,Desk,101,",
    "101,Ann,unscheduled,2027-01-04 17:00,2027-01-04 17:16,16,,,",
    "101,Ann,unscheduled,2027-01-05 08:44,2027-01-05 09:00,16,,,",
    "101,Ann,own,2027-01-05 09:00,2027-01-05 12:00,180,Desk,101,",
    "101,Ann,own,2027-01-05 12:30,2027-01-05 17:15,285,Desk,101,",
  ])
  with_tool(() => {
    expect run_week(desk_days[..2], taps, "--timesheet --margin 15") == expected
  })
}

test "the margin hides no lateness, overtime or missing punch" with scenarios {
  taps = ["101 08:50 17:12 5: 09:10 17:10 6: 08:52 18:30 7: 08:51"]
  expected = """
    Roster:  4 shifts, 2027-01-04 09:00 to 2027-01-07 17:00
    Clock:   7 punches, 2027-01-04 08:50 to 2027-01-07 08:51
    Ignored: 0 double taps

    Missing punches
      Thu 7 Jan 08:51  Ann (101)  clocked in, but no exit

    Late, early or away
      Tue 5 Jan 09:00-17:00  Desk  Ann (101)  10m late, in at 09:10

    Unscheduled work
      Wed 6 Jan 17:00-18:30  Ann (101)  1h 30m  stayed on after Desk

    Empty posts
      Tue 5 Jan 09:00-09:10  Desk  10m     empty
      Thu 7 Jan 09:00-17:00  Desk  8h 00m  unconfirmed: a punch is missing

    Totals by post
            Empty  Unconfirmed
      Desk    10m       8h 00m

    Totals by person
                 Rostered   Worked  Own shifts  Others'  Unscheduled
      Ann (101)   32h 00m  26h 00m     24h 30m        -       1h 30m  1 punch missing

    """
  with_tool(() => { expect run_week(desk_days, taps, "--margin 15") == expected })
}

test "after a swap, the margin counts under Others' and not in the swap's minutes" with scenarios {
  shifts = [ann_at_gate, "102,Bob,Gate,2027-01-05 06:00,14:00"]
  expected = """
    Roster:  2 shifts, 2027-01-04 06:00 to 2027-01-05 14:00
    Clock:   4 punches, 2027-01-04 05:50 to 2027-01-05 14:20
    Ignored: 0 double taps

    Likely swaps
      1.  Mon 4 Jan 06:00-14:00  Gate  Bob (102) worked 8h 00m of it for Ann (101)
          Tue 5 Jan 06:00-14:00  Gate  Ann (101) worked 8h 00m of it for Bob (102)

    Unscheduled work
      Tue 5 Jan 14:00-14:20  Ann (101)  20m  stayed on after Gate

    Totals by post
            Empty  Unconfirmed
      Gate      -            -

    Totals by person
                 Rostered  Worked  Own shifts  Others'  Unscheduled
      Ann (101)    8h 00m  8h 28m           -   8h 08m          20m
      Bob (102)    8h 00m  8h 17m           -   8h 17m            -

    """
  with_tool(() => {
    expect run_week(shifts, ["102 05:50 14:07", "101 5: 05:52 14:20"], "--margin 15") == expected
  })
}

test "a shift that's only covered has no margin" with scenarios {
  shifts = ["102,Bob,Gate,2027-01-04 06:00,14:00", "103,Cy,Gate,2027-01-05 06:00,14:00"]
  expected = timesheet_of([
    "103,Cy,unscheduled,2027-01-04 05:50,2027-01-04 06:00,10,,,",
    "103,Cy,cover,2027-01-04 06:00,2027-01-04 14:00,480,Gate,102,",
    "103,Cy,unscheduled,2027-01-04 14:00,2027-01-04 14:10,10,,,",
    "103,Cy,own,2027-01-05 05:50,2027-01-05 14:10,500,Gate,103,",
  ])
  with_tool(() => {
    expect run_week(shifts, ["103 05:50 14:10 5: 05:50 14:10"], "--timesheet --margin 10")
      == expected
  })
}

test "a shift that was taken has a margin, and its row keeps its corrections" with scenarios {
  shifts = ["102,Bob,Gate,2027-01-04 22:00,06:00", "103,Cy,Gate,2027-01-06 22:00,06:00"]
  taps = ["103 21:49 21:50 6: 21:57 7: 05:50"]
  expected = corrected_timesheet([
    "103,Cy,own,2027-01-04 21:49,2027-01-05 06:08,499,Gate,103,,2 3",
    "103,Cy,own,2027-01-06 21:57,2027-01-07 05:50,473,Gate,103,,",
  ])
  with_tool(() => {
    write_corrections(
      ["103,took,2027-01-04 22:00,102,agreed on Friday", "103,out,2027-01-05 06:08,,door log"],
      with_from,
    )
    expect run_week(shifts, taps, "{corrected} --timesheet --margin 15") == expected
  })
}

test "a margin of 0, which is the default, moves nothing" with scenarios {
  expected = timesheet_of([
    "101,Ann,unscheduled,2027-01-04 08:59,2027-01-04 09:00,1,,,",
    "101,Ann,own,2027-01-04 09:00,2027-01-04 17:00,480,Desk,101,",
    "101,Ann,unscheduled,2027-01-04 17:00,2027-01-04 17:01,1,,,",
  ])
  with_tool(() => {
    expect run_week([ann_at_desk], ["101 08:59 17:01"], "--timesheet --margin 0") == expected
    expect run_week([ann_at_desk], ["101 08:59 17:01"], "--timesheet") == expected
  })
}

test "a wrong margin exits with 2" with scenarios {
  with_sample_files(() => {
    ran = run_command("roster punches --zone UTC --margin {each("7.5", "-1", "soon", "")}")
    expect ran.exit_code == 2 and ran.stdout == "" and ran.stderr.contains("margin")
  })
}

test "cover within the margin keeps its row, and the rest goes to the shift" with scenarios {
  shifts = [ann_at_gate, "102,Bob,Gate,2027-01-04 14:00,22:00"]
  taps = ["101 06:00 13:55", "102 13:50 22:00"]
  expected = timesheet_of([
    "101,Ann,own,2027-01-04 06:00,2027-01-04 13:55,475,Gate,101,",
    "102,Bob,own,2027-01-04 13:50,2027-01-04 13:55,5,Gate,102,",
    "102,Bob,cover,2027-01-04 13:55,2027-01-04 14:00,5,Gate,101,",
    "102,Bob,own,2027-01-04 14:00,2027-01-04 22:00,480,Gate,102,",
  ])
  with_tool(() => {
    expect run_week(shifts, taps, "--timesheet --margin 15") == expected
  })
}

test "time in a margin doesn't fill a post" with scenarios {
  shifts = [ann_at_gate, "102,Bob,Gate,2027-01-04 14:00,22:00"]
  with_tool(() => {
    expect run_week(shifts, ["101 06:00", "102 13:50 22:00"], "--margin 15")
      .contains("06:00-14:00  Gate  8h 00m  unconfirmed")
  })
}

test "unscheduled work that follows a margin still says what it was next to" with scenarios {
  with_tool(() => {
    write_corrections(["101,in,2027-01-04 17:10,called back", "101,out,2027-01-04 19:00,seen"])
    expect run_week([ann_at_desk], ["101 09:00 17:10 17:10"], "{corrected} --margin 15")
      .contains("17:10-19:00  Ann (101)  1h 50m  stayed on after Desk")
  })
}

test "split cover, an absence and early leaving each leave a post empty" with scenarios {
  shifts = [ann_at_gate, "102,Bob,Desk,2027-01-04 09:00,17:00"]
  taps = ["205 06:00 10:00", "206 10:30 14:00", "102 09:00 12:00 13:30 16:30"]
  expected = """
    Roster:  2 shifts, 2027-01-04 06:00 to 2027-01-04 17:00
    Clock:   8 punches, 2027-01-04 06:00 to 2027-01-04 16:30
    Ignored: 0 double taps

    Cover
      Mon 4 Jan 06:00-14:00  Gate  split cover for Ann (101)
                                     06:00-10:00 205, 4h 00m
                                     10:30-14:00 206, 3h 30m

    Missed shifts
      Mon 4 Jan 06:00-14:00  Gate  Ann (101)  30m not covered

    Late, early or away
      Mon 4 Jan 09:00-17:00  Desk  Bob (102)  away for 1h 30m, 12:00-13:30
      Mon 4 Jan 09:00-17:00  Desk  Bob (102)  left 30m early, at 16:30

    Empty posts
      Mon 4 Jan 10:00-10:30  Gate  30m     empty
      Mon 4 Jan 12:00-13:30  Desk  1h 30m  empty
      Mon 4 Jan 16:30-17:00  Desk  30m     empty

    Totals by post
             Empty  Unconfirmed
      Desk  2h 00m            -
      Gate     30m            -

    Totals by person
                 Rostered  Worked  Own shifts  Others'  Unscheduled
      Ann (101)    8h 00m       -           -        -            -
      Bob (102)    8h 00m  6h 00m      6h 00m        -            -
      205               -  4h 00m           -   4h 00m            -
      206               -  3h 30m           -   3h 30m            -

    """
  with_tool(() => { expect run_week(shifts, taps) == expected })
}

test "a double booking is listed, and leaves the shift that was kept worse empty" with scenarios {
  shifts = [ann_at_gate, "101,Ann,Desk,2027-01-04 12:00,18:00"]
  expected = """
    Roster:  2 shifts, 2027-01-04 06:00 to 2027-01-04 18:00
    Clock:   2 punches, 2027-01-04 06:30 to 2027-01-04 18:00
    Ignored: 0 double taps

    Late, early or away
      Mon 4 Jan 06:00-14:00  Gate  Ann (101)  30m late, in at 06:30

    Empty posts
      Mon 4 Jan 06:00-06:30  Gate  30m     empty
      Mon 4 Jan 12:00-14:00  Gate  2h 00m  empty

    Double bookings on the roster
      Mon 4 Jan 06:00-14:00  Gate  Ann (101)  also due at Desk, Mon 4 Jan 12:00-18:00

    Totals by post
             Empty  Unconfirmed
      Desk       -            -
      Gate  2h 30m            -

    Totals by person
                 Rostered   Worked  Own shifts  Others'  Unscheduled
      Ann (101)   14h 00m  11h 30m     11h 30m        -            -

    """
  with_tool(() => { expect run_week(shifts, ["101 06:30 18:00"]) == expected })
}

test "differences within the grace are only in the totals" with scenarios {
  shifts = [ann_at_gate, "102,Bob,Desk,2027-01-04 09:00,17:00"]
  taps = ["101 06:10 14:00", "102 09:11 17:10"]
  expected = """
    Roster:  2 shifts, 2027-01-04 06:00 to 2027-01-04 17:00
    Clock:   4 punches, 2027-01-04 06:10 to 2027-01-04 17:10
    Ignored: 0 double taps

    Late, early or away
      Mon 4 Jan 09:00-17:00  Desk  Bob (102)  11m late, in at 09:11

    Empty posts
      Mon 4 Jan 09:00-09:11  Desk  11m  empty

    Totals by post
            Empty  Unconfirmed
      Desk    11m            -
      Gate    10m            -

    Totals by person
                 Rostered  Worked  Own shifts  Others'  Unscheduled
      Ann (101)    8h 00m  7h 50m      7h 50m        -            -
      Bob (102)    8h 00m  7h 59m      7h 49m        -          10m

    """
  with_tool(() => { expect run_week(shifts, taps, "--grace 10") == expected })
}

test "a break as the clocks go back is read and printed with its offsets" with scenarios {
  night = """
    badge;time
    103;2027-10-31 06:00
    103;2027-10-30 22:00:45
    103;2027-10-31 02:45+02:00
    103;2027-10-31 02:15+01:00

    """
  expected = timesheet_of([
    "103,Cy,own,2027-10-30 22:00,2027-10-31 02:45+02:00,285,Gate,103,",
    "103,Cy,own,2027-10-31 02:15+01:00,2027-10-31 06:00,225,Gate,103,",
  ])
  with_tool(() => {
    write_file("roster", "badge;name;post;start;end\n103;Cy;Gate;2027-10-30 22:00;06:00\n")
    write_file("punches", night)
    expect run_command("roster punches --zone Europe/Berlin --timesheet")
      == CommandResult { stdout: expected }
  })
}

test "a ring of three is paid as cover" with scenarios {
  shifts = [
    ann_at_gate,
    "102,Bob,Gate,2027-01-04 14:00,22:00",
    "103,Cy,Gate,2027-01-04 22:00,06:00",
  ]
  taps = ["101 14:00 22:00", "102 22:00 5: 06:00", "103 06:00 14:00"]
  expected = timesheet_of([
    "101,Ann,cover,2027-01-04 14:00,2027-01-04 22:00,480,Gate,102,",
    "102,Bob,cover,2027-01-04 22:00,2027-01-05 06:00,480,Gate,103,",
    "103,Cy,cover,2027-01-04 06:00,2027-01-04 14:00,480,Gate,101,",
  ])
  with_tool(() => { expect run_week(shifts, taps, "--timesheet") == expected })
}

test "a punch that's cut off in its minutes refuses the run" with scenarios {
  with_tool(() => {
    write_week([ann_at_gate], ["101 06:00 14:3"])
    ran = run_command("roster.csv punches.csv --zone UTC")
    expect ran.exit_code == 1 and ran.stdout == "" and ran.stderr.contains("punches.csv:3:")
  })
}
