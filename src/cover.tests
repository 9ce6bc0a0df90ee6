import ./examples { credits, reconciled }

test "two people split a missed shift, and the minutes that they share count once" {
  expect credits(reconciled(["ann gate 6-14"], ["bob 6 11", "cy 10:30 14"]))
    == ["bob 6-11 for ann gate", "cy 11-14 for ann gate", "cy 10:30-11 spare"]
}

test "one person doesn't cover two posts at once, and goes to the one that they know" {
  roster: [Str] = ["ann desk 6-14", "bob gate 6-14", "cy gate 54-62"]
  expect credits(reconciled(roster, ["cy 6 14"])) == ["cy 6-14 for bob gate"]
}

test "nobody covers a shift whose owner is there, or forgot a punch" {
  expect credits(reconciled(["ann gate 6-14"], ["ann 6 14", "bob 6 14"])).has("bob 6-14 spare")
  expect credits(reconciled(["ann gate 6-14"], ["ann 6", "bob 6 14"])) == ["bob 6-14 spare"]
}

test "nobody covers a swapped shift whose taker forgot a punch" {
  punches: [Str] = ["bob 6 11 11:30", "ann 54 62", "cy 11 14"]
  expect credits(reconciled(["ann gate 6-14", "bob gate 54-62"], punches)).has("cy 11-14 spare")
}

test "each forgotten punch keeps cover away, and not just the first" {
  expect credits(reconciled(["ann gate 6-14", "ann gate 30-38"], ["ann 6 38", "bob 30 38"]))
    == ["bob 30-38 spare"]
}

test "staying on covers a late relief at the same post, and not at another" {
  roster: [Str] = ["ann gate 6-14", "bob gate 14-22", "cy desk 14-22"]
  expect credits(reconciled(roster, ["ann 6 14:30", "bob 14:20 22"])) == [
    "ann 6-14 for ann gate",
    "ann 14-14:20 for bob gate",
    "ann 14:20-14:30 spare",
    "bob 14:20-22 for bob gate",
  ]
}

test "cover at another post has to be longer than a break, or most of a short shift" {
  expect credits(reconciled(["ann gate 6-14"], ["bob 6 7"])) == ["bob 6-7 spare"]
  expect credits(reconciled(["ann gate 6-14"], ["bob 6 7:01"])) == ["bob 6-7:01 for ann gate"]
  expect credits(reconciled(["ann gate 6-7"], ["bob 6 7"])) == ["bob 6-7 for ann gate"]
}

test "a slow exit doesn't take minutes from the person who came to cover" {
  found = credits(reconciled(["ann gate 6-14", "bob gate 14-22"], ["ann 6 14:10", "cy 14 22"]))
  expect found.has("cy 14-22 for bob gate") and found.has("ann 14-14:10 spare")
}

test "someone who covers a shift can wait for their own relief" {
  found = credits(reconciled(["ann gate 6-14", "bob gate 14-22"], ["cy 6 14:20", "bob 14:20 22"]))
  expect found.has("cy 14-14:20 for bob gate")
}
