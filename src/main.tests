// These tests run the real main on a simulated machine.
import server/scenarios { CommandResult, run_command, start_command }

const roster = """
  badge,name,post,start,end
  1,Ann,Gate,2027-10-30 22:00,06:00
  2,=Bob,Desk,2027-10-31 06:00,14:00
  """

const punches = """
  badge,time
  2,2027-10-31 06:20
  1,2027-10-30 21:50
  1,2027-10-30 21:53
  1,2027-10-31 06:00
  """

const bad_punches = """
  badge,time
  1,2027-10-31 02:30
  1,\u{1b}[2J
  """

fn with_tool(scene: fn()) {
  files: [(Str, [u8])] = [("roster", roster), ("punches", punches), ("bad", bad_punches)]
  scenarios.run(main, autostart: false, files: files, scene)
}

test "the timesheet has every piece of work, and no time for a missing punch" with scenarios {
  expected = """
    badge,name,kind,start,end,minutes,post,rostered_badge,unpaired_punch
    1,Ann,unscheduled,2027-10-30 21:50,2027-10-30 22:00,10,,,
    1,Ann,own,2027-10-30 22:00,2027-10-31 06:00,540,Gate,1,
    "2","'=Bob","missing exit","","","","","","2027-10-31 06:20"

    """
  with_tool(() => {
    expect run_command("roster punches --timesheet --zone Europe/Berlin")
      == CommandResult { stdout: expected }
  })
}

test "the options change how punches are read" with scenarios {
  with_tool(() => {
    expect run_command("TZ=UTC roster punches --timesheet").stdout.contains(",480,Gate")
    expect run_command("roster punches --timesheet --double-tap 2").stdout
      .contains("exit,,,,,,2027-10-30 21:50")
  })
}

test "the report lists what's longer than the grace" with scenarios {
  with_tool(() => {
    expect run_command("roster punches --grace 9").stdout.contains("came early for Gate")
    expect not run_command("roster punches --grace 10").stdout.contains("came early for Gate")
  })
}

test "bad rows are named, and nothing is printed" with scenarios {
  expected = """
    shifts: bad:2: the time '2027-10-31 02:30' happens twice as the clocks go back, so it needs its UTC offset, like +01:00
    shifts: bad:3: the time '\u{fffd}[2J' isn't a date and time like 2027-01-04 06:00

    """
  with_tool(() => {
    expect run_command("roster bad --zone Europe/Berlin")
      == CommandResult { exit_code: 1, stderr: expected }
  })
}

test "a wrong command line exits with 2" with scenarios {
  with_tool(() => {
    expect run_command("roster x")
      == CommandResult { exit_code: 2, stderr: "shifts: x: no such file or folder\n" }
    expect run_command("roster punches --zone Mars")
      == CommandResult { exit_code: 2, stderr: "shifts: there's no time zone called 'Mars'\n" }
    expect run_command("roster").exit_code == 2
    expect run_command("roster punches --longest 0").exit_code == 2
    expect run_command("--help").stdout.contains("usage")
  })
}

test "a reader that goes away ends the tool with 141" with scenarios {
  with_tool(() => {
    process = start_command("roster punches")
    process.close_output()
    expect process.wait_for_exit(1m) == 141
  })
}

const example_roster: [u8] = embed "../example/roster.csv"
const example_punches: [u8] = embed "../example/punches.csv"
const example_report: [u8] = embed "../example/report.txt"

test "the README's example" with scenarios {
  files: [(Str, [u8])] = [("roster", example_roster), ("punches", example_punches)]
  scenarios.run(main, autostart: false, files: files, () => {
    expect run_command("roster punches") == CommandResult { stdout: example_report.utf8_lossy() }
    timesheet_text = run_command("roster punches --timesheet").stdout
    expect timesheet_text.contains("102,Bob,swap,2027-01-05 06:00,2027-01-05 14:00,480,Gate,101,")
    expect timesheet_text.contains("103,Cy,cover,2027-01-06 18:00,2027-01-06 22:00,240,Gate,102,")
  })
}
