import ./helpers/shorthand { reconciled, show_span }

fn lapses(roster: [Str], punches: [Str]) -> List<Text> {
  matched = reconciled(roster, punches)
  find(matched, 5).map(
    lapse => "{matched.week.people[lapse.person].badge} {lapse.kind.name} {show_span(lapse.span)}"
  )
}

test "lateness past the grace is counted from the start of the shift" {
  expect lapses(["ann gate 6-14"], ["ann 6:05 13:55"]).is_empty()
  expect lapses(["ann gate 6-14"], ["ann 6:06 13:54"])
    == ["ann late 6-6:06", "ann left_early 13:54-14"]
}

test "only a gap that's longer than a break is listed" {
  expect lapses(["ann gate 6-14"], ["ann 6 10 11 14"]).is_empty()
  expect lapses(["ann gate 6-14"], ["ann 6 10 11:01 14"]) == ["ann away 10-11:01"]
}

test "a missing punch is never taken for lateness or absence" {
  punches = each("ann 6", "ann 14", "ann 9", "ann 22", "ann 10 10:30 14", "ann 6 12 12:30")
  expect lapses(["ann gate 6-14"], [punches]).is_empty()
}

test "a lone punch can still be late or early" {
  expect lapses(["ann gate 6-14"], ["ann 6:20"]) == ["ann late 6-6:20"]
  expect lapses(["ann gate 6-14"], ["ann 13:40"]) == ["ann left_early 13:40-14"]
}

test "a break near the end of a shift isn't leaving early, nor one near the start lateness" {
  expect lapses(["ann gate 8-16"], [each("ann 8 15:20 15:35", "ann 8:20 8:40 16")]).is_empty()
}

test "a forgotten exit doesn't excuse the next day" {
  expect lapses(["ann gate 6-14", "ann gate 30-38"], ["ann 6"]) == ["ann missed 30-38"]
}

test "a lone punch excuses a shift that one stretch could hold, even with another behind it" {
  expect lapses(["ann gate 6-14", "ann gate 14-22"], ["ann 2"]) == ["ann missed 14-22"]
  expect lapses(["ann gate 6-14", "ann gate 14-22"], ["ann 26"]) == ["ann missed 6-14"]
}

test "a lone punch that would excuse a whole shift excuses the part that it reaches" {
  expect lapses(["ann gate 6-14"], [each("ann 3", "ann 3 11 16:30")]).is_empty()

  // Bob works Ann's shift and then his own, and forgets to punch back in from lunch.
  roster: [Str] = ["ann gate 14-22", "bob desk 22-30", "bob gate 78-86"]
  expect lapses(roster, ["bob 14 19 30", "ann 78 86"]).is_empty()
}

test "a shift that was covered is still missed, and one that was swapped isn't" {
  roster: [Str] = ["ann gate 6-14", "bob gate 14-22"]
  expect lapses(roster, ["bob 6 22"]) == ["ann missed 6-14"]
  expect lapses(roster, ["bob 6:15 14", "ann 14 22"]) == ["bob late 6-6:15"]
}

test "a forgotten exit from a swapped shift isn't leaving early" {
  expect lapses(["ann gate 6-14", "bob gate 54-62"], ["bob 6 11 11:30", "ann 54 62"]).is_empty()
}

test "a punch that could belong to one's own shift stops both a swap and an absence" {
  expect lapses(["ann gate 6-14", "bob gate 14-22"], ["bob 6 11 11:30", "ann 14 22"])
    == ["ann missed 6-14"]
}

test "shifts clash if they overlap, and not if they only touch" {
  matched = reconciled(["ann gate 6-14", "ann desk 13-18", "ann gate 18-22", "bob gate 6-14"], [])
  expect double_bookings(matched) == [Clash { first: 0, second: 2 }]
}
