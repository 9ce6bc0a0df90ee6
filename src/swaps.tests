import ./helpers/shorthand { credits, reconciled }
import ./input { Punch, Shift }
import ./settings { Settings }
import ./helpers/generated_weeks { Files, Place, Slip }

fn swapped(roster: [Str], punches: [Str], corrections: [Str] = []) -> List<Text> {
  matched = reconciled(roster, punches, corrections)
  slots = matched.week.slots
  people = matched.week.people
  matched.swaps.map(
    swap => "{people[slots[swap.first].owner].badge} {people[slots[swap.second].owner].badge}"
  )
}

const day: [Str] = ["ann gate 6-14", "bob gate 14-22"]

test "two people who worked each other's shifts swapped, on one day or two" {
  expect swapped(day, ["ann 13:50 22", "bob 6 14:10"]) == ["ann bob"]
  expect swapped(["ann gate 6-14", "bob desk 70-78"], ["ann 70 78", "bob 6 14"]) == ["ann bob"]
}

test "each person in a swap has to work more than half of the other's shift" {
  expect swapped(day, ["ann 14 18:01", "bob 6 14"]) == ["ann bob"]
  expect swapped(day, ["ann 14 18", "bob 6 14"]).is_empty()
  expect swapped(day, ["ann 14 22", "bob 10 14"]).is_empty()
}

test "it's no swap if either person came for their own shift, or may have" {
  ann = each("ann 6 22", "ann 12 22", "ann 6 6:30 14 22", "ann 6 14 22")
  expect swapped(day, [ann, "bob 6 14"]).is_empty()
}

test "one-way cover and a ring of three aren't swaps" {
  expect swapped(day, ["bob 6 14"]).is_empty()
  expect swapped(day + ["cy gate 22-30"], ["ann 14 22", "bob 22 30", "cy 6 14"]).is_empty()
}

test "someone who worked their own shift didn't work another at the same hours" {
  expect swapped(day + ["ann desk 14-22"], ["ann 14 22", "bob 6 14"]).is_empty()
}

test "shifts that overlap for a handover can be swapped, and each is credited whole" {
  matched = reconciled(["ann gate 6-14:30", "bob gate 14-22"], ["ann 14 22", "bob 6 14:30"])
  expect credits(matched) == ["ann 14-22 for bob gate", "bob 6-14:30 for ann gate"]
}

test "two swaps at the same hours stay within their posts" {
  roster: [Str] = ["ann gate 6-14", "bob gate 14-22", "cy desk 6-14", "di desk 14-22"]
  expect swapped(roster, ["ann 14 22", "bob 6:10 14", "cy 14:10 22", "di 6 14"]).sorted()
    == ["ann bob", "cy di"]
}

test "one stretch doesn't repay two people" {
  roster: [Str] = ["ann gate 6-14", "ann gate 30-38", "bob gate 54-62", "cy gate 54-62"]
  expect swapped(roster, ["ann 54 62", "bob 6 14", "cy 30 38"]) == ["ann cy"]
}

test "a settled shift is in no swap, and leaves its partner free for another" {
  roster = day + ["cy desk 6-14"]
  punches: [Str] = ["ann 14 22", "bob 6 14", "cy 14 22"]
  expect swapped(roster, punches) == ["ann bob"]
  expect swapped(roster, punches, ["ann no-swap 6"]) == ["cy bob"]
  expect swapped(roster, punches, ["bob no-swap 14"]).is_empty()
  expect swapped(day, punches, ["cy took 6 ann"]).is_empty()
}

// Tries every pair of missed shifts, from the likeliest swap to the least likely.
fn swaps_by_every_pair(edit week: Week) -> List<Swap> {
  missed = week.shift_ids().filter(id => week.is_missed(id))
  var ranked = List<(Bool, Int, Int, ShiftId, ShiftId)>()
  for at, first in missed {
    for second in missed[at + 1..] {
      (one, other) = (week.slots[first], week.slots[second])
      if one.owner == other.owner { continue }
      unworked = unworked_of(week, first, second) + unworked_of(week, second, first)
      ranked.push(
        (one.post != other.post, unworked, other.span.start - one.span.start, first, second)
      )
    }
  }

  var found = List<Swap>()
  for (_, _, _, first, second) in ranked.sorted() {
    sides = [(first, second), (second, first)]
    if found.any(swap => sides.any(((own, _)) => swap.first == own or swap.second == own)) {
      continue
    }

    if sides.any(
      ((own, other)) => unworked_of(week, own, other) * 2 >= week.slots[other].span.length()
    ) {
      continue
    }

    for (own, other) in sides {
      week.credit(week.slots[own].owner, other, week.slots[other].span)
    }

    found.push(Swap { first, second })
  }

  found
}

// The minutes of `other` for which the owner of `own` has no spare time.
fn unworked_of(week: Week, own: ShiftId, other: ShiftId) -> Int {
  spare = week.people[week.slots[own].owner].account.spare
  spans.total(spans.without([week.slots[other].span], spare))
}

type Worker = Int where 0 <= it <= 9
type Start = Int where 0 <= it <= 3

// Somebody is due at one time and works at another. With so few times, many swaps compete.
data Stint { worker: Worker, place: Place, due: Start, is_longer: Bool, came: Start, arrival: Slip }

test "the swaps are those that trying every pair would give" (stints: [Stint; 16]) {
  var files = Files {}
  for stint in stints {
    badge = "{stint.worker}"
    span = Span {
      start: stint.due * 600,
      end: stint.due * 600 + (if stint.is_longer { 540 } else { 480 }),
    }

    files.roster.push(Shift { badge, name: "", post: stint.place.name, span })
    files.punches.push(Punch { badge, time: stint.came * 600 + stint.arrival.minutes })
    files.punches.push(Punch { badge, time: stint.came * 600 + 500 })
  }

  var week = Week(files.roster, files.punches, Settings {})
  for id, slot in copy week.slots {
    if not week.is_missed(id) { week.credit(slot.owner, id, slot.span) }
  }

  var same = copy week
  expect credit(edit week) == swaps_by_every_pair(edit same)
}
