import ./helpers/output { rows_under }
import ./helpers/shorthand { reconciled }

fn report(roster: [Str], punches: [Str]) -> Text {
  text(reconciled(roster, punches), Zone.new_utc(), 5)
}

test "a week that went to plan says so" {
  expect report(["ann gate 6-14"], ["ann 5:55 5:56 14"]) == """
    Roster:  1 shift, 1970-01-01 06:00 to 1970-01-01 14:00
    Clock:   3 punches, 1970-01-01 05:55 to 1970-01-01 14:00
    Ignored: 1 double tap

    No differences from the roster to list.

    Totals by post
            Empty  Unconfirmed
      gate      -            -

    Totals by person
           Rostered  Worked  Own shifts  Others'  Unscheduled
      ann    8h 00m  8h 05m      8h 00m        -           5m

    """
}

test "empty files make a report" {
  expect report([], []).starts_with("Roster:  0 shifts\nClock:   0 punches\n")
}

test "every missing punch is flagged, and noted beside the person's hours" {
  shown = report(["ann gate 6-14", "ann gate 30-38"], ["ann 6 38", "zed 9"])
  expect rows_under("Missing punches", shown) == [
    "Thu 1 Jan 06:00 ann clocked in, but no exit",
    "Thu 1 Jan 09:00 zed punched once, in or out",
    "Fri 2 Jan 14:00 ann clocked out, but no entry",
  ]
  expect rows_under("Totals by person", shown)[1] == "ann 16h 00m - - - - 2 punches missing"
}

test "unscheduled work says what it was next to" {
  expect rows_under("Unscheduled work", report(["ann gate 6-14"], ["ann 5:54 15", "zed 20 25"]))
    == [
      "Thu 1 Jan 05:54-06:00 ann 6m came early for gate",
      "Thu 1 Jan 14:00-15:00 ann 1h 00m stayed on after gate",
      "Thu 1 Jan 20:00-01:00 zed 5h 00m not on the roster",
    ]
}

test "a swap shows both shifts" {
  shown = report(["ann gate 6-14", "bob desk 14-22"], ["ann 14:10 22", "bob 6 14"])
  expect rows_under("Likely swaps", shown) == [
    "1. Thu 1 Jan 06:00-14:00 gate bob worked 8h 00m of it for ann",
    "Thu 1 Jan 14:00-22:00 desk ann worked 7h 50m of it for bob",
  ]
}

test "split cover shows who worked which part" {
  shown = report(["ann gate 6-14", "di desk 22-30"], ["cy 6 10", "bob 10 14", "bob 22 25"])
  expect rows_under("Cover", shown) == [
    "Thu 1 Jan 06:00-14:00 gate split cover for ann",
    "06:00-10:00 cy, 4h 00m",
    "10:00-14:00 bob, 4h 00m",
    "Thu 1 Jan 22:00-06:00 desk cover for di",
    "22:00-01:00 bob, 3h 00m",
  ]
}

test "lapses and double bookings name the shift" {
  shown =
    report(["ann gate 6-14", "bob desk 30-38", "bob gate 37-45"], ["ann 6:20 9 11 13", "cy 30 36"])
  expect rows_under("Late, early or away", shown) == [
    "Thu 1 Jan 06:00-14:00 gate ann 20m late, in at 06:20",
    "Thu 1 Jan 06:00-14:00 gate ann away for 2h 00m, 09:00-11:00",
    "Thu 1 Jan 06:00-14:00 gate ann left 1h 00m early, at 13:00",
  ]
  expect rows_under("Missed shifts", shown) == [
    "Fri 2 Jan 06:00-14:00 desk bob 2h 00m not covered",
    "Fri 2 Jan 13:00-21:00 gate bob not covered",
  ]
  expect rows_under("Double bookings on the roster", shown)
    == ["Fri 2 Jan 06:00-14:00 desk bob also due at gate, Fri 2 Jan 13:00-21:00"]
}

test "a short empty spell is in the total, though it isn't listed" {
  shown = report(["ann gate 6-14", "bob gate 14-22"], ["ann 6:03 13:30", "bob 14"])
  expect rows_under("Empty posts", shown) == [
    "Thu 1 Jan 13:30-14:00 gate 30m empty",
    "Thu 1 Jan 14:00-22:00 gate 8h 00m unconfirmed: a punch is missing",
  ]
  expect rows_under("Totals by post", shown)[1] == "gate 33m 8h 00m"
}
