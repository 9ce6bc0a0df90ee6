import ./helpers/shorthand { reconciled, show_span }

// What becomes of the time outside the shifts' hours, with a margin of 15 minutes.
fn ends(roster: [Str], punches: [Str], corrections: [Str] = []) -> List<Text> {
  week = reconciled(roster, punches, corrections, margin: 15).week
  var lines = List<Text>()
  for person in week.people {
    for margin in person.account.margins.sorted_by(margin => margin.span.start) {
      lines.push("{person.badge} {show_span(margin.span)} {week.slots[margin.shift].post}")
    }

    for spare in person.account.spare { lines.push("{person.badge} {show_span(spare)} spare") }
  }

  lines
}

test "each end is judged by itself, and one minute over leaves all of it" {
  expect ends(["ann gate 6-14"], ["ann 5:45 14:16"]) == ["ann 5:45-6 gate", "ann 14-14:16 spare"]
  expect ends(["ann gate 6-14"], ["ann 5:44 14:15"]) == ["ann 14-14:15 gate", "ann 5:44-6 spare"]
}

test "a shift from a swap or a took has a margin, and one that's covered has none" {
  roster: [Str] = ["ann gate 6-14", "bob desk 30-38"]
  punches: [Str] = ["bob 5:50 14", "ann 30 38:10"]
  expect ends(roster, punches) == ["ann 38-38:10 desk", "bob 5:50-6 gate"]
  expect ends(roster, punches, ["bob took 6 ann"]) == ["ann 38-38:10 spare", "bob 5:50-6 gate"]
}

test "a separate stretch beside the shift stays spare" {
  expect ends(["ann gate 6-14"], ["ann 6 14 14:06 14:14"]) == ["ann 14:06-14:14 spare"]
  expect ends(["ann gate 6-14"], ["ann 6 14 14 14:14"], ["ann in 14", "ann out 14:14"])
    == ["ann 14-14:14 spare"]
}

test "a gap that's worked between two shifts isn't an end of the stretch" {
  expect ends(
    ["ann gate 6-14", "ann desk 14:10-22"],
    ["ann 5:50 22:10"],
    ["ann in 5:50", "ann out 22:10"],
  ) == ["ann 5:50-6 gate", "ann 22-22:10 desk", "ann 14-14:10 spare"]
}

test "time that's credited to another shift stays there" {
  roster: [Str] = ["ann gate 6-14", "bob gate 14-22"]
  expect ends(roster, ["ann 6 13:55", "bob 13:50 22"]) == ["bob 13:50-13:55 gate"]
  expect ends(roster, ["ann 6 13:55", "bob 13:44 22"]) == ["bob 13:44-13:55 spare"]
  expect ends(["ann gate 6-14", "ann desk 14-22"], ["ann 6 14:10"]).is_empty()
}

test "in a double booking, the margin goes with the shift's first or last minute" {
  expect ends(["ann gate 6-14", "ann desk 6-18"], ["ann 5:50 18:10"])
    == ["ann 5:50-6 gate", "ann 18-18:10 desk"]
}

test "time in two margins goes to the closer shift, or else the earlier" {
  expect ends(["ann gate 6-14", "ann desk 14-14:05"], ["ann 6 14:10"]) == ["ann 14:05-14:10 desk"]
  expect ends(["ann gate 6-6:05", "ann desk 6:10-6:15"], ["ann 6 6:15"]) == ["ann 6:05-6:10 gate"]
}
