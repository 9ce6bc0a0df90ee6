// Checks the rules in NOTES.md a minute at a time, on small crowded weeks where anything can
// happen.
import zone { Zone }
import ./input { Punch }
import ./lapses
import ./matching { Matched }
import ./posts
import ./report
import ./settings { Settings }
import ./timesheet
import ./week { Week }
import ./helpers/output { findings }
import ./helpers/generated_weeks { Event, Files, count_minutes, files_of, holds, is_clocked_in }

test "the cards have exactly the punches that were made" (events: List<Event>) {
  files = files_of(events)
  var shown = List<(Text, Int)>()
  for person in files.matched().week.people {
    for time in person.account.card.times() { shown.push((person.badge, time)) }
  }

  expect shown.sorted() == files.punches.map(punch => (punch.badge, Int(punch.time))).sorted()
}

test "a worked minute goes to one shift or none, and a shift's minute to one person" (
  events: List<Event>,
) {
  files = files_of(events)
  week = files.matched().week
  for minute in files.sample_minutes() {
    var filled = List<Int>()
    for person in week.people {
      credits = person.account.credits.filter(credit => holds(credit.span, minute))
      spare = person.account.spare.count(span => holds(span, minute))
      expect credits.size + spare == (if is_clocked_in(person, minute) { 1 } else { 0 })
      for credit in credits {
        expect holds(week.slots[credit.shift].span, minute) and not filled.has(credit.shift)
        filled.push(credit.shift)
      }
    }

    for id, slot in week.slots {
      is_open = holds(slot.span, minute) and not filled.has(id)
      expect slot.open.any(span => holds(span, minute)) == is_open

      // Nobody's work is called unscheduled while their own shift is open.
      expect not (is_open
        and week.people[slot.owner].account.spare.any(span => holds(span, minute)))
    }
  }
}

test "each person in a swap is credited with most of the other's shift" (events: List<Event>) {
  matched = files_of(events).matched()
  week = matched.week
  expect matched.traded_to.size == 2 * matched.swaps.size
  for swap in matched.swaps {
    for (own, other) in [(swap.first, swap.second), (swap.second, swap.first)] {
      person = week.people[week.slots[own].owner]
      credited = count_minutes(
        week.slots[other].span,
        minute => person.account.credits.any(
          credit => credit.shift == other and holds(credit.span, minute)
        ),
      )
      attended = count_minutes(week.slots[own].span, minute => is_clocked_in(person, minute))
      expect credited * 2 > week.slots[other].span.length()
      expect attended * 4 < week.slots[own].span.length()
      expect not person.account.card.unpaired.any(
        punch => week.slots[own].span.start < punch.time < week.slots[own].span.end
      )
    }
  }
}

test "reading two people together adds no flag, and only changes the flagged who now swap" (
  events: List<Event>,
) {
  files = files_of(events)
  matched = files.matched()
  for id, alone in Week(files.roster, files.punches, Settings {}).people {
    (before, after) = (alone.account.card, matched.week.people[id].account.card)
    if after == before { continue }
    expect after.unpaired.size <= before.unpaired.size - 2
    expect after.unpaired.all(punch => before.unpaired.has(punch))
    expect after.double_taps == before.double_taps
    expect matched.traded_to.values().has(id)
  }
}

test "a post is empty or unconfirmed just when it's due and unmanned" (events: List<Event>) {
  files = files_of(events)
  matched = files.matched()
  week = matched.week
  is_complete = week.people.all(person => person.account.card.unpaired.is_empty())
  surveyed = posts.survey(matched)
  expect Set.of(surveyed.map(post => post.name)) == Set.of(files.roster.map(shift => shift.post))
  for post in surveyed {
    expect not is_complete or post.unconfirmed.is_empty()
    for minute in files.sample_minutes() {
      is_due = files.roster.any(shift => shift.post == post.name and holds(shift.span, minute))
      is_manned = week.people.any(
        person => person.account.credits.any(
          credit => week.slots[credit.shift].post == post.name and holds(credit.span, minute)
        )
      )
      listed = (post.empty + post.unconfirmed).count(span => holds(span, minute))
      expect listed == (if is_due and not is_manned { 1 } else { 0 })
    }
  }
}

test "nobody is called late or away while on the clock, or across a lone punch" (
  events: List<Event>,
) {
  matched = files_of(events).matched()
  for lapse in lapses.find(matched, 0) {
    person = matched.week.people[lapse.person]
    expect not person.account.card.unpaired.any(
      punch => lapse.span.start < punch.time < lapse.span.end
    )
    if lapse.kind is not :missed {
      expect count_minutes(lapse.span, minute => is_clocked_in(person, minute)) == 0
    }
  }
}

test "the order of the rows changes nothing that's printed" (events: List<Event>) {
  files = files_of(events)
  forward = files.matched()
  backward = Files { roster: files.roster.reversed(), punches: files.punches.reversed() }.matched()
  expect report.text(forward, Zone.new_utc(), 5) == report.text(backward, Zone.new_utc(), 5)
  expect timesheet.text(forward, Zone.new_utc()) == timesheet.text(backward, Zone.new_utc())
}

// Whether one of the person's own shifts starts or ends within 30 minutes of the punch.
fn Files.is_at_own_edge(self, punch: Punch) -> Bool {
  @roster
    .filter(shift => shift.badge == punch.badge)
    .flat_map(shift => [shift.span.start, shift.span.end])
    .any(edge => edge - 30 <= punch.time <= edge + 30)
}

// Leaves out the double taps that are away from the edges of the person's own shifts.
fn Files.without_double_taps(self, window: Size) -> Files {
  var kept = List<Punch>(), first_taps = Map<Text, Punch>()
  for punch in @punches.sorted_by(punch => punch.time) {
    if first_taps.get(punch.badge) is some(first) and punch.time <= first.time + window {
      if not @is_at_own_edge(first) { continue }
    } else {
      first_taps[punch.badge] = punch
    }

    kept.push(punch)
  }

  Files { roster: @roster, punches: kept }
}

fn count_double_taps(matched: Matched) -> Int {
  matched.week.people.sum(person => person.account.card.double_taps.size)
}

type Window = Int where 0 <= it <= 60

// Each delay repeats one of the punches, up to a minute too late to be a double tap.
test "away from the edges of their own shifts, a double tap changes only the heading" (
  events: List<Event>,
  delays: List<Window>,
  window: Window,
) {
  var tapped = files_of(events)
  for at, punch in copy tapped.punches {
    if delays.get(at) is some(delay) {
      tapped.punches.push(Punch { ..punch, time: punch.time + delay % (window + 2) })
    }
  }

  plain = tapped.without_double_taps(window)
  with_taps = tapped.matched(Settings { double_tap: window })
  without_taps = plain.matched(Settings { double_tap: window })
  expect findings(with_taps) == findings(without_taps)
  expect count_double_taps(with_taps) - count_double_taps(without_taps)
    == tapped.punches.size - plain.punches.size
}
