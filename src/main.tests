// The files, the options and the exit codes. These tests run the real main on a simulated machine,
// as do those in src/command, which has a file for each other subject.
import server/scenarios { CommandResult, run_command, start_command, write_file }
import ./helpers/command { ann_at_gate, timesheet_of, with_tool, write_week }

const roster = """
  badge,name,post,start,end
  1,Ann,Gate,2027-10-30 22:00,06:00
  2,=Bob,Desk,2027-10-31 06:00,14:00
  """

const punches = """
  badge,time
  2,2027-10-31 06:20
  1,2027-10-30 21:50
  1,2027-10-30 21:53
  1,2027-10-31 06:00
  """

const bad_punches = """
  badge,time
  1,2027-10-31 02:30
  1,\u{1b}[2J
  """

const example_roster: [u8] = embed "../example/roster.csv"
const example_punches: [u8] = embed "../example/punches.csv"
const example_corrections: [u8] = embed "../example/corrections.csv"
const example_timesheet: [u8] = embed "../example/timesheet.csv"
const example_report: [u8] = embed "../example/report.txt"

fn with_sample_files(scene: fn()) {
  files: [(Str, [u8])] = [("roster", roster), ("punches", punches), ("bad", bad_punches)]
  scenarios.run(main, autostart: false, files: files, scene)
}

test "the timesheet has every piece of work, and no time for a missing punch" with scenarios {
  expected = """
    badge,name,kind,start,end,minutes,post,rostered_badge,unpaired_punch
    1,Ann,unscheduled,2027-10-30 21:50,2027-10-30 22:00,10,,,
    1,Ann,own,2027-10-30 22:00,2027-10-31 06:00,540,Gate,1,
    "2","'=Bob","missing exit","","","","","","2027-10-31 06:20"

    """
  with_sample_files(() => {
    expect run_command("roster punches --timesheet --zone Europe/Berlin")
      == CommandResult { stdout: expected }
  })
}

test "a break as the clocks go back is read and printed with its offsets" with scenarios {
  night = """
    badge;time
    103;2027-10-31 06:00
    103;2027-10-30 22:00:45
    103;2027-10-31 02:45+02:00
    103;2027-10-31 02:15+01:00

    """
  expected = timesheet_of([
    "103,Cy,own,2027-10-30 22:00,2027-10-31 02:45+02:00,285,Gate,103,",
    "103,Cy,own,2027-10-31 02:15+01:00,2027-10-31 06:00,225,Gate,103,",
  ])
  with_tool(() => {
    write_file("roster", "badge;name;post;start;end\n103;Cy;Gate;2027-10-30 22:00;06:00\n")
    write_file("punches", night)
    expect run_command("roster punches --zone Europe/Berlin --timesheet")
      == CommandResult { stdout: expected }
  })
}

test "the options change how punches are read" with scenarios {
  with_sample_files(() => {
    expect run_command("TZ=UTC roster punches --timesheet").stdout.contains(",480,Gate")
    expect run_command("roster punches --timesheet --double-tap 2").stdout
      .contains("exit,,,,,,2027-10-30 21:50")
  })
}

test "the report lists what's longer than the grace" with scenarios {
  with_sample_files(() => {
    expect run_command("roster punches --grace 9").stdout.contains("came early for Gate")
    expect not run_command("roster punches --grace 10").stdout.contains("came early for Gate")
  })
}

test "bad rows are named, and nothing is printed" with scenarios {
  expected = """
    shifts: bad:2: the time '2027-10-31 02:30' happens twice as the clocks go back, so it needs its UTC offset, like +01:00
    shifts: bad:3: the time '\u{fffd}[2J' isn't a date and time like 2027-01-04 06:00

    """
  with_sample_files(() => {
    expect run_command("roster bad --zone Europe/Berlin")
      == CommandResult { exit_code: 1, stderr: expected }
  })
}

test "a punch that's cut off in its minutes refuses the run" with scenarios {
  with_tool(() => {
    write_week([ann_at_gate], ["101 06:00 14:3"])
    ran = run_command("roster.csv punches.csv --zone UTC")
    expect ran.exit_code == 1 and ran.stdout == "" and ran.stderr.contains("punches.csv:3:")
  })
}

test "a wrong command line exits with 2" with scenarios {
  with_sample_files(() => {
    expect run_command("roster x")
      == CommandResult { exit_code: 2, stderr: "shifts: x: no such file or folder\n" }
    expect run_command("roster punches --zone Mars")
      == CommandResult { exit_code: 2, stderr: "shifts: there's no time zone called 'Mars'\n" }
    expect run_command("roster").exit_code == 2
    expect run_command("roster punches --longest 0").exit_code == 2
    expect run_command("--help").stdout.contains("usage")
  })
}

test "a wrong margin exits with 2" with scenarios {
  with_sample_files(() => {
    ran = run_command("roster punches --zone UTC --margin {each("7.5", "-1", "soon", "")}")
    expect ran.exit_code == 2 and ran.stdout == "" and ran.stderr.contains("margin")
  })
}

test "unreadable corrections exit with 2, even beside bad punches" with scenarios {
  with_sample_files(() => {
    expect run_command("roster {each("punches", "bad")} --corrections x")
      == CommandResult { exit_code: 2, stderr: "shifts: x: no such file or folder\n" }
  })
}

test "a reader that goes away ends the tool with 141" with scenarios {
  with_sample_files(() => {
    process = start_command("roster punches")
    process.close_output()
    expect process.wait_for_exit(1m) == 141
  })
}

test "the README's example goes from the report through a correction to the timesheet"
    with scenarios {
  files: [(Str, [u8])] = [
    ("roster", example_roster),
    ("punches", example_punches),
    ("corrections", example_corrections),
  ]
  scenarios.run(main, autostart: false, files: files, () => {
    expect run_command("roster punches") == CommandResult { stdout: example_report.utf8_lossy() }
    timesheet_text = run_command("roster punches --timesheet").stdout
    expect timesheet_text.contains("102,Bob,swap,2027-01-05 06:00,2027-01-05 14:00,480,Gate,101,")
    expect timesheet_text.contains("103,Cy,cover,2027-01-06 18:00,2027-01-06 22:00,240,Gate,102,")

    corrected = "roster punches --zone UTC --corrections corrections"
    shown = run_command(corrected).stdout
    expect shown.contains("Corrections\n  2.  Mon 4 Jan 17:02  Dee (104)  added out  door log\n")
    expect not shown.contains("missing")
    expect run_command("{corrected} --timesheet")
      == CommandResult { stdout: example_timesheet.utf8_lossy() }
  })
}
