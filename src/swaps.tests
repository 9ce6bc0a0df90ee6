import ./examples { credits, reconciled }

fn swapped(roster: [Str], punches: [Str]) -> List<Text> {
  matched = reconciled(roster, punches)
  slots = matched.week.slots
  people = matched.week.people
  matched.swaps.map(
    swap => "{people[slots[swap.first].owner].badge} {people[slots[swap.second].owner].badge}"
  )
}

const day: [Str] = ["ann gate 6-14", "bob gate 14-22"]

test "two people who worked each other's shifts swapped, on one day or two" {
  expect swapped(day, ["ann 13:50 22", "bob 6 14:10"]) == ["ann bob"]
  expect swapped(["ann gate 6-14", "bob desk 70-78"], ["ann 70 78", "bob 6 14"]) == ["ann bob"]
}

test "most is more than half" {
  expect swapped(day, ["ann 14 18:01", "bob 6 14"]) == ["ann bob"]
  expect swapped(day, ["ann 14 18", "bob 6 14"]).is_empty()
  expect swapped(day, ["ann 14 22", "bob 10 14"]).is_empty()
}

test "it's no swap if either of them came for their own shift, or may have" {
  ann = each("ann 6 22", "ann 12 22", "ann 6 6:30 14 22", "ann 6 14 22")
  expect swapped(day, [ann, "bob 6 14"]).is_empty()
}

test "one-way cover and a ring of three aren't swaps" {
  expect swapped(day, ["bob 6 14"]).is_empty()
  expect swapped(day + ["cy gate 22-30"], ["ann 14 22", "bob 22 30", "cy 6 14"]).is_empty()
}

test "someone who worked their own shift didn't work another at the same hours" {
  expect swapped(day + ["ann desk 14-22"], ["ann 14 22", "bob 6 14"]).is_empty()
}

test "shifts that overlap for a handover can be swapped, and each is credited whole" {
  matched = reconciled(["ann gate 6-14:30", "bob gate 14-22"], ["ann 14 22", "bob 6 14:30"])
  expect credits(matched) == ["ann 14-22 for bob gate", "bob 6-14:30 for ann gate"]
}

test "two swaps at the same hours stay within their posts" {
  roster: [Str] = ["ann gate 6-14", "bob gate 14-22", "cy desk 6-14", "di desk 14-22"]
  expect swapped(roster, ["ann 14 22", "bob 6:10 14", "cy 14:10 22", "di 6 14"]).sorted()
    == ["ann bob", "cy di"]
}

test "one stretch doesn't repay two people" {
  roster: [Str] = ["ann gate 6-14", "ann gate 30-38", "bob gate 54-62", "cy gate 54-62"]
  expect swapped(roster, ["ann 54 62", "bob 6 14", "cy 30 38"]) == ["ann cy"]
}
