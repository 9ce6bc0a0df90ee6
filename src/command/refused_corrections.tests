// Corrections that refuse the run.
import server/scenarios { run_command }
import ../helpers/command {
  ann_at_gate, corrected, double_shift, with_from, with_tool, write_corrections, write_week,
}

// What a run says about the corrections as it refuses them.
fn refusals(shifts: [Str], taps: [Str]) -> List<Text> {
  write_week(shifts, taps)
  ran = run_command("roster.csv punches.csv --zone UTC {corrected} {each("", "--timesheet")}")
  expect ran.exit_code == 1 and ran.stdout == ""
  ran.stderr.lines().map(line => "{line.trim_prefix("shifts: corrections.csv:")}")
}

test "every bad line of the corrections is named in one run" with scenarios {
  with_tool(() => {
    write_corrections([
      "101,erase,2027-01-04 06:00,why",
      "101,void,2027-01-04,why",
      "101,void,2027-01-04 06:00, ",
      "101,void,2027-01-04 14:00,why",
      "0101,void,2027-01-04 06:00,why",
      "101,void,2027-01-04 06:00,why",
    ])
    expect refusals([ann_at_gate], ["101 06:00 14:00"]) == [
      "2: the action 'erase' isn't void, in, out, took or no-swap",
      "3: the time '2027-01-04' isn't a date and time like 2027-01-04 06:00",
      "4: the reason is blank",
      "6: the badge '0101' is in neither the roster nor the punches",
      "7: badge '101' has no punch left to void in that minute",
    ]
    write_corrections([], header: "badge,action,time")
    expect refusals([ann_at_gate], []) == ["1: the header has no 'reason' column"]
  })
}

test "a punch can't be voided twice" with scenarios {
  with_tool(() => {
    write_corrections([
      "101,void,2027-01-04 10:00,stray tap",
      "101,void,2027-01-04 10:00,stray tap",
    ])
    expect refusals([ann_at_gate], ["101 06:00 10:00 14:00"])
      == ["3: badge '101' has no punch left to void in that minute"]
  })
}

test "a person's minute has at most one in or out" with scenarios {
  with_tool(() => {
    write_corrections([
      "101,in,2027-01-04 06:00,seen",
      "205,in,2027-01-04 06:00,seen",
      "101,{each("in", "out")},2027-01-04 06:00:30,seen",
    ])
    expect refusals([ann_at_gate], ["101 06:00 06:00", "205 14:00"])
      == ["4: badge '101' already has an in or an out in that minute"]
  })
}

test "took and no-swap have to name one of the roster's shifts, and a new one" with scenarios {
  shifts =
    double_shift + ["101,Ann,Dock,2027-01-04 14:00,18:00", "102,Bob,Gate,2027-01-05 06:00,14:00"]
  with_tool(() => {
    write_corrections(
      [
        "102,took,2027-01-04 06:00,101,why",
        "101,no-swap,2027-01-04 06:00,,why",
        "101,took,2027-01-04 06:00,102,why",
        "102,no-swap,2027-01-04 06:00,,why",
        "102,took,2027-01-04 14:00,101,why",
        "101,no-swap,2027-01-04 14:00,,why",
        "102,took,2027-01-05 06:00,102,why",
        "101,took,2027-01-05 06:00, ,why",
        "101,took,2027-01-05 06:00,999,why",
      ],
      with_from,
    )
    expect refusals(shifts, []) == [
      "3: an earlier row names the same shift",
      "4: the roster has no shift for badge '102' that starts then",
      "5: the roster has no shift for badge '102' that starts then",
      "6: the roster has 2 shifts for badge '101' that start then",
      "7: the roster has 2 shifts for badge '101' that start then",
      "8: nobody can take a shift from themselves",
      "9: took needs a badge in the 'from' column",
      "10: the roster has no shift for badge '999' that starts then",
    ]
    write_corrections(["999,took,2027-01-04 06:00,101,why"], with_from)
    expect refusals(shifts, []) == ["2: the badge '999' is in neither the roster nor the punches"]
    write_corrections(["102,took,2027-01-04 06:00,why"])
    expect refusals(shifts, []) == ["2: took needs a badge in the 'from' column"]
  })
}
