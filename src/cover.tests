import ./helpers/shorthand { credits, reconciled }
import ./input { Punch, Shift }
import ./settings { Settings }
import ./helpers/generated_weeks { Files, Place, Slip }

test "two people split a missed shift, and the minutes that they share count once" {
  expect credits(reconciled(["ann gate 6-14"], ["bob 6 11", "cy 10:30 14"]))
    == ["bob 6-11 for ann gate", "cy 11-14 for ann gate", "cy 10:30-11 spare"]
}

test "one person doesn't cover two posts at once, and goes to the one that they know" {
  roster: [Str] = ["ann desk 6-14", "bob gate 6-14", "cy gate 54-62"]
  expect credits(reconciled(roster, ["cy 6 14"])) == ["cy 6-14 for bob gate"]
}

test "nobody covers a shift whose owner is there, or forgot a punch" {
  expect credits(reconciled(["ann gate 6-14"], ["ann 6 14", "bob 6 14"])).has("bob 6-14 spare")
  expect credits(reconciled(["ann gate 6-14"], ["ann 6", "bob 6 14"])) == ["bob 6-14 spare"]
}

test "nobody covers a swapped shift if the partner who got it forgot a punch" {
  punches: [Str] = ["bob 6 11 11:30", "ann 54 62", "cy 11 14"]
  expect credits(reconciled(["ann gate 6-14", "bob gate 54-62"], punches)).has("cy 11-14 spare")
}

test "each forgotten punch keeps cover away, and not just the first" {
  expect credits(reconciled(["ann gate 6-14", "ann gate 30-38"], ["ann 6 38", "bob 30 38"]))
    == ["bob 30-38 spare"]
}

test "staying on covers a late relief at the same post, and not at another" {
  roster: [Str] = ["ann gate 6-14", "bob gate 14-22", "cy desk 14-22"]
  expect credits(reconciled(roster, ["ann 6 14:30", "bob 14:20 22"])) == [
    "ann 6-14 for ann gate",
    "ann 14-14:20 for bob gate",
    "ann 14:20-14:30 spare",
    "bob 14:20-22 for bob gate",
  ]
}

test "cover at another post has to be longer than a break, or most of a short shift" {
  expect credits(reconciled(["ann gate 6-14"], ["bob 6 7"])) == ["bob 6-7 spare"]
  expect credits(reconciled(["ann gate 6-14"], ["bob 6 7:01"])) == ["bob 6-7:01 for ann gate"]
  expect credits(reconciled(["ann gate 6-7"], ["bob 6 7"])) == ["bob 6-7 for ann gate"]
}

test "a slow exit doesn't take minutes from the person who came to cover" {
  found = credits(reconciled(["ann gate 6-14", "bob gate 14-22"], ["ann 6 14:10", "cy 14 22"]))
  expect found.has("cy 14-22 for bob gate") and found.has("ann 14-14:10 spare")
}

test "someone who covers a shift can wait for their own relief" {
  found = credits(reconciled(["ann gate 6-14", "bob gate 14-22"], ["cy 6 14:20", "bob 14:20 22"]))
  expect found.has("cy 14-14:20 for bob gate")
}

// Each round tries every person for every shift.
fn cover_by_every_pair(edit week: Week) {
  loop {
    var offers = List<CoverOffer>()
    for id in 0..week.people.size {
      offers.append(
        week.shift_ids()
          .filter_map(shift => offer_of(week, coverable(week, TradedTo(), shift), id, shift))
      )
    }

    if offers.is_empty() { return }
    while offers.find_min_by(each => (-each.weight, not each.is_handover, each.shift, each.person))
        is some(at) {
      offer = offers.remove(at)
      gaps = coverable(week, TradedTo(), offer.shift)
      current = offer_of(week, gaps, offer.person, offer.shift) else continue
      if current != offer {
        offers.push(current)
        continue
      }

      for gap in gaps { week.credit(offer.person, offer.shift, gap) }
    }
  }
}

type Worker = Int where 0 <= it <= 15
type Start = Int where 0 <= it <= 3
type Blocks = Int where 1 <= it <= 2

// Somebody is due at one time, and somebody works at another. With so few times, many offers tie.
data Stint {
  owner: Worker,
  place: Place,
  due: Start,
  worker: Worker,
  came: Start,
  stayed: Blocks,
  arrival: Slip,
  departure: Slip,
}

test "the cover is what trying every person for every shift would give" (stints: [Stint; 12]) {
  var files = Files {}
  for stint in stints {
    span = Span {
      start: stint.due * 240,
      end: stint.due * 240 + (if stint.owner % 2 == 0 { 480 } else { 240 }),
    }

    files.roster.push(Shift { badge: "{stint.owner}", name: "", post: stint.place.name, span })
    badge = "{stint.worker}"
    files.punches.push(Punch { badge, time: stint.came * 240 + stint.arrival.minutes })
    files.punches.push(Punch {
      badge,
      time: (stint.came + stint.stayed) * 240 + stint.departure.minutes,
    })
  }

  var week = Week(files.roster, files.punches, Settings {})
  for id, slot in copy week.slots { week.credit(slot.owner, id, slot.span) }

  var same = copy week
  credit(edit week, TradedTo())
  cover_by_every_pair(edit same)
  expect week.people.map(person => person.account.credits)
    == same.people.map(person => person.account.credits)
}
