import ./helpers/shorthand { credits, reconciled }
import ./spans { Span }

test "work goes to the person's own shift, and the rest is spare" {
  expect credits(reconciled(["ann gate 6-14"], ["ann 14:20 5:50"]))
    == ["ann 6-14 for ann gate", "ann 5:50-6 spare", "ann 14-14:20 spare"]
}

test "one stretch is divided between back-to-back shifts" {
  expect credits(reconciled(["ann desk 14-22", "ann gate 6-14"], ["ann 6 22"]))
    == ["ann 6-14 for ann gate", "ann 14-22 for ann desk"]
}

test "a stretch is paid through one's own shift and a close one that was taken" {
  roster: [Str] = ["ann gate 6-14", "bob gate 14:30-22"]
  expect credits(reconciled(roster, ["ann 6 22"], ["ann took 14:30 bob"]))
    == ["ann 6-14 for ann gate", "ann 14:30-22 for ann gate", "ann 14-14:30 spare"]
}

test "a double booking gets each minute once, for the shift that was kept better" {
  roster: [Str] = ["ann gate 6-14", "ann desk 10-18"]
  expect credits(reconciled(roster, ["ann 6 18"]))
    == ["ann 6-14 for ann gate", "ann 14-18 for ann desk"]
  expect credits(reconciled(roster, ["ann 10 18"])) == ["ann 10-18 for ann desk"]
}

test "a taken shift gets the shared minutes even if it was kept worse, unless it was missed" {
  roster: [Str] = ["ann desk 6-14", "bob gate 10-18"]
  took: [Str] = ["ann took 10 bob"]
  expect credits(reconciled(roster, ["ann 6 12"], took))
    == ["ann 6-10 for ann desk", "ann 10-12 for ann gate"]
  expect credits(reconciled(roster, ["ann 6 11:59"], took)) == ["ann 6-11:59 for ann desk"]
}

test "of two shifts that are both missed, taken or rostered, the better kept gets the overlap" {
  expect credits(reconciled(["ann desk 6-12", "bob gate 6-14"], ["ann 2 7"], ["ann took 6 bob"]))
    == ["ann 6-7 for ann desk", "ann 2-6 spare"]
  took: [Str] = ["ann took 6 cy", "ann took 10 bob"]
  expect credits(reconciled(["cy gate 6-14", "bob desk 10-18"], ["ann 10 18"], took))
    == ["ann 10-18 for ann desk"]
  expect credits(reconciled(["ann gate 6-14", "ann desk 10-18"], ["ann 10 18"], ["ann no-swap 6"]))
    == ["ann 10-18 for ann desk"]
}

test "an unpaired punch earns nothing" {
  expect credits(reconciled(["ann gate 6-14"], ["ann 6"])).is_empty()
}

test "a badge that isn't on the roster has only spare time" {
  expect credits(reconciled([], ["zed 6 14"])) == ["zed 6-14 spare"]
}

test "a very long stretch is believed if it matches somebody else's shift" {
  expect credits(reconciled(["ann gate 8-32"], ["bob 8 32"])) == ["bob 8-32 for ann gate"]
  expect credits(reconciled(["ann gate 8-16"], ["bob 8 32"])).is_empty()
}

type Hours = Int where 5 <= it <= 30

test "a stretch is believed just if it's within the longest, or matches both ends of a shift" (
  shift_hours: Hours,
  longest_hours: Hours,
) {
  (early, late) = (each(-121, -120, 0, 120, 121), each(-121, -120, 0, 120, 121))
  span = Span { start: 0, end: shift_hours * 60 }
  stretch = Span { start: -early, end: span.end + late }
  matched = reconcile(
    [Shift { badge: "ann", name: "", post: "gate", span }],
    [Punch { badge: "bob", time: stretch.start }, Punch { badge: "bob", time: stretch.end }],
    Settings { longest: longest_hours * 60 },
  )
  expect matched.week.people[1].account.card.stretches.has(stretch)
    == (stretch.length() <= longest_hours * 60 or max(early.abs(), late.abs()) <= 120)
}
