// Checks that nobody is called late or absent for time that a missing punch leaves unknown, and
// that they are for the rest. The model follows README.md and NOTES.md, and shares no code with the
// program.
import ./helpers/anns_week { anns_files, gate_shift }
import ./helpers/shorthand
import ./input { Punch, Shift }
import ./lapses { Kind }
import ./matching { Matched }
import ./settings { Settings }
import ./spans { Minute, Span }
import ./timecard { Timecard, Unpaired }
import ./helpers/generated_weeks {
  Event, Files, count_minutes, files_of, holds, is_clocked_in, spells,
}

// Whether the lone punch's partner could be on the far side of this minute.
fn reaches(card: Timecard, lone: Unpaired, minute: Int) -> Bool {
  is_ahead = minute >= lone.time
  if lone.missing == (if is_ahead { :entry } else { :exit }) { return false }
  counted = card.stretches.flat_map(stretch => [stretch.start, stretch.end])
    + card.unpaired.map(punch => punch.time)
  not counted.any(time => lone.time < time <= minute or minute < time < lone.time)
}

// `run` is the shift, with any of the person's own that are back to back with it.
fn is_in_doubt(card: Timecard, shift: Span, run: Span, longest: Int, minute: Int) -> Bool {
  card.unpaired.any(lone => {
    is_near = run.start - 120 <= lone.time <= run.end + 120
    could_hold = max(shift.end, lone.time) - min(shift.start, lone.time) <= longest
    reaches(card, lone, minute) and (is_near or could_hold)
  })
}

fn run_around(shift: Span, badge: Str, roster: [Shift]) -> Span {
  var run = shift
  for _ in roster {
    for other in roster {
      if other.badge == badge and other.span.start <= run.end and run.start <= other.span.end {
        run = Span { start: min(run.start, other.span.start), end: max(run.end, other.span.end) }
      }
    }
  }

  run
}

// What's held against whoever was due at this shift.
fn expected_lapses(
  files: Files,
  matched: Matched,
  id: Int,
  longest: Int,
  grace: Int,
) -> List<(Kind, Span)> {
  slot = matched.week.slots[id]
  shift = slot.span
  partner = matched.traded_to.get(id)
  person = matched.week.people[partner else slot.owner]
  card = person.account.card
  run = if partner is none { run_around(shift, person.badge, files.roster) } else { shift }
  doubtful = spells(shift, minute => is_in_doubt(card, shift, run, longest, minute))
  came = count_minutes(shift, minute => is_clocked_in(person, minute)) * 4 >= shift.length()
    or card.stretches.any(
      stretch => count_minutes(stretch, minute => holds(shift, minute)) * 2 > stretch.length()
    )
  if not came and doubtful.is_empty() { return [(Kind.missed, shift)] }

  var found = List<(Kind, Span)>()
  for gap in spells(
    shift,
    minute => not is_clocked_in(person, minute) and not doubtful.any(span => holds(span, minute)),
  ) {
    if gap.length() <= grace { continue }
    if gap.start == shift.start {
      found.push((:late, gap))
    } else if gap.end == shift.end {
      found.push((:left_early, gap))
    } else if gap.length() > 60 {
      found.push((:away, gap))
    }
  }

  found
}

table Longest | minutes: Size {
  usual       | 18 * 60
  short       | 12 * 60
  long        | 30 * 60
}

table Grace | minutes: Size {
  usual     | 5
  zero      | 0
  exact     | 45
  long      | 90
}

test "the lapses are just the time that was neither worked nor in doubt" (
  events: List<Event>,
  longest: Longest,
  grace: Grace,
) {
  files = files_of(events)
  matched = files.matched(Settings { longest: longest.minutes })
  found = lapses.find(matched, grace.minutes)
  for id, slot in matched.week.slots {
    listed = found.filter(lapse => lapse.shift == id)
    expect listed.all(lapse => lapse.person == (matched.traded_to.get(id) else slot.owner))
    expect listed.map(lapse => (lapse.kind, lapse.span))
      == expected_lapses(files, matched, id, longest.minutes, grace.minutes)
  }
}

test "nobody covers time that a lone punch near the owner's shift leaves in doubt" (
  events: List<Event>,
) {
  files = files_of(events)
  matched = files.matched()
  week = matched.week
  for id, person in week.people {
    for credit in person.account.credits {
      if matched.basis(id, credit.shift) is not :cover { continue }
      slot = week.slots[credit.shift]
      owner = week.people[slot.owner]
      run = run_around(slot.span, owner.badge, files.roster)

      // With no stretch believed, only the punches near the shift leave it in doubt.
      expect count_minutes(
        credit.span,
        minute => is_in_doubt(owner.account.card, slot.span, run, 0, minute),
      ) == 0
    }
  }
}

test "nobody covers the rest of a shift after a forgotten punch, whether or not it was swapped" {
  (worker, other) = each(("ann", "bob"), ("bob", "ann"))
  made = each("6 11 11:30", "6 11 12:30", "6 12:30 13", "8:30 9 14", "7:30 9 14")
  helper = each("6 14", "5 9", "11 14", "13:40 22")
  matched = shorthand.reconciled(
    ["ann gate 6-14", "cy gate 14-22", "bob gate 54-62"],
    ["{worker} {made}", "{other} 54 62", "cy {helper}"],
  )
  expect matched.swaps.size == (if worker == "bob" { 1 } else { 0 })
  expect not matched.week.people[2].account.credits.any(credit => credit.shift == 0)
}

// Ann punches for this shift. If it's traded, it's Bob's, and he works hers two days later.
fn day_of_ann(shift: Span, is_traded: Bool, times: [Int]) -> Matched {
  hers = if is_traded { shorthand.span("56-64") } else { shift }
  var files = anns_files([hers], times.map(time => Minute(time)))
  if is_traded {
    files.roster.push(gate_shift("bob", shift))
    for time in [hers.start, hers.end] { files.punches.push(Punch { badge: "bob", time }) }
  }

  files.matched()
}

// This one goes by what really happened, and not by the rule.
test "forgetting one punch of a day is flagged, and makes up no lapse" {
  is_traded = each(false, true)
  shift = shorthand.span(each("8-16", "8-20"))
  arrival = shift.start + each(-120, -10, 0, 30, 31, 120)
  departure = shift.end + each(-120, -31, -30, 0, 10, 120)
  lunch = shorthand.minutes(each("", "12 12:30", "12 13", "12 13:30"))
  times = List.filled(1, arrival) + lunch.map(time => Int(time)) + List.filled(1, departure)
  really = times.chunks(2).map(pair => Span { start: pair[0], end: pair[1] })
  for forgotten in times {
    made = times.filter(time => time != forgotten)
    matched = day_of_ann(shift, is_traded, made)
    expect matched.week.people[0].account.card.unpaired.size == 1
    false_lapses = lapses.find(matched, 0)
      .filter(lapse => lapse.person == 0 and spans.total_within(really, lapse.span) > 0)
      .map(lapse => lapse.span)

    // These are also the punches of someone who came at noon, took a break and forgot the exit.
    looks_late = not is_traded and made == shorthand.minutes("12 13:30 14").map(time => Int(time))
    expect false_lapses == (if looks_late { shorthand.span_list("8-12") } else { [] })
  }
}

test "forgetting a lunch punch makes up no lapse, however early the day began or late it ended" {
  shift = shorthand.span("8-16")
  arrival = shift.start - each(0, 121, 180, 300)
  departure = shift.end + each(0, 121, 180, 300)
  lunch_punch = shorthand.minute(each("9", "11", "12:30", "15"))
  matched = day_of_ann(shift, each(false, true), [arrival, lunch_punch, departure])
  expect matched.week.people[0].account.card.unpaired.size == 1
  expect not lapses.find(matched, 0).any(lapse => lapse.person == 0 and lapse.shift == 0)
}

test "forgetting one punch makes up no lapse, wherever in the shift the break was" {
  shift = shorthand.span(each("8-16", "8-20"))
  length = each(10, 30, 60, 90, 120)
  for out in shift.start + 10..=shift.end - length - 10 by 10 {
    times: List<Int> = [shift.start, out, out + length, shift.end]
    for forgotten in times {
      made = times.filter(time => time != forgotten)
      matched = day_of_ann(shift, false, made)
      expect matched.week.people[0].account.card.unpaired.size == 1

      // An hour's work or less beside a longer break is itself taken for the break.
      var expected = List<Span>()
      if length > 60 and forgotten == shift.end and out - shift.start <= 60 {
        expected.push(Span { start: out + length, end: shift.end })
      } else if length > 60 and forgotten == shift.start and shift.end - (out + length) <= 60 {
        expected.push(Span { start: shift.start, end: out })
      }

      expect lapses.find(matched, 0).map(lapse => lapse.span) == expected
    }
  }
}

test "forgetting one punch of a double shift is flagged, and makes up no lapse" {
  out = shorthand.minute(each("13:30", "13:58", "14", "14:30"))
  back = out + each(0, 1, 5)
  times = shorthand.minutes(each("6", "6 10 10:30"))
    + [out, back]
    + shorthand.minutes(each("22", "18 18:30 22"))
  really = times.chunks(2).map(pair => Span { start: pair[0], end: pair[1] })
  shifts = shorthand.span_list("6-14 14-22")
  for forgotten in 0..times.size {
    made = times[..forgotten] + times[forgotten + 1..]
    matched = anns_files(shifts, made).matched()
    card = matched.week.people[0].account.card
    expect card.unpaired.size == 1 and card.double_taps.is_empty()
    expect not lapses.find(matched, 0).any(lapse => spans.total_within(really, lapse.span) > 0)
  }
}
