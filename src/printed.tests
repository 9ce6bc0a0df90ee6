// Reads back what's printed for generated weeks, and compares it with the accounts.
import zone { Zone }
import ./lapses
import ./matching { Matched }
import ./posts
import ./report
import ./spans { Span }
import ./timesheet
import ./week { Person }
import ./weeks { Event, count_minutes, files_of, holds, is_clocked_in, spells }

fn clock(minute: Int) -> Text {
  of_day = minute.floor_mod(1440)
  "{(of_day / 60).zero_pad(2)}:{(of_day % 60).zero_pad(2)}"
}

// The generated weeks are all within these days.
fn stamp(minute: Int) -> Text {
  days = ["1969-12-31", "1970-01-01", "1970-01-02", "1970-01-03"]
  "{days[minute.floor_div(1440) + 1]} {clock(minute)}"
}

fn friendly(minute: Int) -> Text {
  days = ["Wed 31 Dec", "Thu 1 Jan", "Fri 2 Jan", "Sat 3 Jan"]
  "{days[minute.floor_div(1440) + 1]} {clock(minute)}"
}

fn when(span: Span) -> Text {
  if span.end - span.start >= 23 * 60 { return "{friendly(span.start)} to {friendly(span.end)}" }
  "{friendly(span.start)}-{clock(span.end)}"
}

fn amount(minutes: Int) -> Text {
  match minutes {
    0 => "-"
    1..=59 => "{minutes}m"
    else => "{minutes / 60}h {(minutes % 60).zero_pad(2)}m"
  }
}

// Holds every minute of every generated week.
const whole_week = Span { start: -60, end: 3500 }

// The rows under a title, without the spaces that line them up.
fn rows_under(title: Str, matched: Matched, grace: Size = 5) -> List<Text> {
  shown = report.text(matched, Zone.new_utc(), grace)
  (_, some(rest)) = shown.cut_text("\n{title}\n") else return []
  rest.cut_text("\n\n").0.lines().map(line => line.words().list().join(" "))
}

// Rows at the same time stay in the order given.
fn by_time(rows: [(Int, Text)]) -> List<Text> {
  rows.sorted_by(((time, _)) => time).map(((_, row)) => row)
}

fn is_in_swap(matched: Matched, shift: Int, taker: Int) -> Bool {
  slots = matched.week.slots
  matched.swaps.any(
    swap => (swap.first == shift and slots[swap.second].owner == taker)
      or (swap.second == shift and slots[swap.first].owner == taker)
  )
}

fn work_row(person: Person, kind: Str, span: Span, shift: Str) -> (Int, Text) {
  times = "{stamp(span.start)},{stamp(span.end)},{span.end - span.start}"
  (span.start, "{person.badge},,{kind},{times},{shift},")
}

test "the timesheet has one row for each credit, spare piece and lone punch, in order" (
  events: List<Event>,
) {
  matched = files_of(events).matched()
  week = matched.week
  var expected = List<Text>()
  for id, person in week.people {
    var rows = person.account.spare.map(span => work_row(person, "unscheduled", span, ","))
    for credit in person.account.credits {
      slot = week.slots[credit.shift]
      other_kind = if is_in_swap(matched, credit.shift, id) { "swap" } else { "cover" }
      kind = if slot.owner == id { "own" } else { other_kind }
      rows.push(work_row(person, kind, credit.span, "{slot.post},{week.people[slot.owner].badge}"))
    }

    for punch in person.account.card.unpaired {
      half = if punch.missing is :either { "entry or exit" } else { punch.missing.name }
      rows.push((punch.time, "{person.badge},,missing {half},,,,,,{stamp(punch.time)}"))
    }

    expected.append(by_time(rows))
  }

  expect timesheet.text(matched, Zone.new_utc()).lines()[1..].map(line => "{line}") == expected
}

test "each person's totals are their minutes, counted one at a time" (events: List<Event>) {
  files = files_of(events)
  matched = files.matched()
  week = matched.week
  var expected: List<Text> = ["Rostered Worked Own shifts Others' Unscheduled"]
  for id, person in week.people {
    var own = 0, others = 0, unscheduled = 0
    for minute in whole_week.start..whole_week.end {
      if person.account.credits.first_where(credit => holds(credit.span, minute)) is some(credit) {
        if week.slots[credit.shift].owner == id { own += 1 } else { others += 1 }
      } else if is_clocked_in(person, minute) {
        unscheduled += 1
      }
    }

    rostered = files.roster
      .filter(shift => shift.badge == person.badge)
      .sum(shift => shift.span.end - shift.span.start)
    totals = [rostered, own + others + unscheduled, own, others, unscheduled]
    note = match person.account.card.unpaired.size {
      0 => ""
      1 => " 1 punch missing"
      else => " {person.account.card.unpaired.size} punches missing"
    }

    expected.push("{person.badge} {totals.map(minutes => amount(minutes)).join(" ")}{note}")
  }

  expect rows_under("Totals by person", matched) == expected
}

type Grace = Int where 0 <= it <= 90

test "each post's totals are all of its spells, and those over the grace are listed" (
  events: List<Event>,
  grace: Grace,
) {
  matched = files_of(events).matched()
  var totals: List<Text> = ["Empty Unconfirmed"], listed = List<(Int, Text)>()
  for post in posts.survey(matched) {
    var row = copy post.name
    for (gaps, verdict) in [
      (post.empty, "empty"),
      (post.unconfirmed, "unconfirmed: a punch is missing"),
    ] {
      minutes = count_minutes(whole_week, minute => gaps.any(span => holds(span, minute)))
      row.add(" {amount(minutes)}")
      for span in gaps.filter(span => span.length() > grace) {
        listed.push((span.start, "{when(span)} {post.name} {amount(span.length())} {verdict}"))
      }
    }

    totals.push(row)
  }

  expect rows_under("Totals by post", matched, grace) == totals
  expect rows_under("Empty posts", matched, grace) == by_time(listed)
}

test "the report flags each lone punch" (events: List<Event>) {
  matched = files_of(events).matched()
  var expected = List<(Int, Text)>()
  for person in matched.week.people {
    for punch in person.account.card.unpaired {
      problem = match punch.missing {
        :exit => "clocked in, but no exit"
        :entry => "clocked out, but no entry"
        :either => "punched once, in or out"
      }

      expected.push((punch.time, "{friendly(punch.time)} {person.badge} {problem}"))
    }
  }

  expect rows_under("Missing punches", matched) == by_time(expected)
}

fn is_credited(person: Person, shift: Int, minute: Int) -> Bool {
  person.account.credits.any(credit => credit.shift == shift and holds(credit.span, minute))
}

test "the report shows each swap, with the minutes that were credited" (events: List<Event>) {
  matched = files_of(events).matched()
  week = matched.week
  var expected = List<Text>()
  for at, swap in matched.swaps.sorted_by(swap => swap.first) {
    for (shift, other) in [(swap.first, swap.second), (swap.second, swap.first)] {
      slot = week.slots[shift]
      taker = week.people[week.slots[other].owner]
      worked = amount(count_minutes(slot.span, minute => is_credited(taker, shift, minute)))
      label = if shift == swap.first { "{at + 1}. " } else { "" }
      what = "{taker.badge} worked {worked} of it for {week.people[slot.owner].badge}"
      expected.push("{label}{when(slot.span)} {slot.post} {what}")
    }
  }

  expect rows_under("Likely swaps", matched) == expected
}

test "the report shows each lapse, against the person who was due" (
  events: List<Event>,
  grace: Grace,
) {
  matched = files_of(events).matched()
  week = matched.week
  var missed = List<Text>(), partial = List<Text>()
  for lapse in lapses.find(matched, grace) {
    slot = week.slots[lapse.shift]
    row = "{when(slot.span)} {slot.post} {week.people[lapse.person].badge}"
    (length, from, to) =
      (amount(lapse.span.length()), clock(lapse.span.start), clock(lapse.span.end))
    match lapse.kind {
      :late => partial.push("{row} {length} late, in at {to}")
      :left_early => partial.push("{row} left {length} early, at {from}")
      :away => partial.push("{row} away for {length}, {from}-{to}")
      :missed => {
        open = count_minutes(
          slot.span,
          minute => not week.people.any(person => is_credited(person, lapse.shift, minute)),
        )
        part = if open == slot.span.length() { "" } else { "{amount(open)} " }
        missed.push(if open == 0 { "{row} covered" } else { "{row} {part}not covered" })
      }
    }
  }

  expect rows_under("Missed shifts", matched, grace) == missed
  expect rows_under("Late, early or away", matched, grace) == partial
}

test "the report shows the cover and the unscheduled work that are over the grace" (
  events: List<Event>,
  grace: Grace,
) {
  matched = files_of(events).matched()
  week = matched.week
  var covered = List<Text>()
  for shift, slot in week.slots {
    var helpers = 0, pieces = List<(Int, Text)>()
    for id, person in week.people {
      if id == slot.owner or is_in_swap(matched, shift, id) { continue }
      worked = spells(slot.span, minute => is_credited(person, shift, minute))
      if worked.sum(span => span.length()) <= grace { continue }
      helpers += 1
      for span in worked {
        hours = "{clock(span.start)}-{clock(span.end)}"
        pieces.push((span.start, "{hours} {person.badge}, {amount(span.length())}"))
      }
    }

    if helpers == 0 { continue }
    kind = if helpers > 1 { "split cover" } else { "cover" }
    covered.push("{when(slot.span)} {slot.post} {kind} for {week.people[slot.owner].badge}")
    covered.append(by_time(pieces))
  }

  expect rows_under("Cover", matched, grace) == covered

  var unscheduled = List<(Int, Text)>()
  for person in week.people {
    for span in spells(
      whole_week,
      minute => person.account.spare.any(part => holds(part, minute)),
    ) {
      if span.length() <= grace { continue }
      unscheduled.push((span.start, "{when(span)} {person.badge} {amount(span.length())}"))
    }
  }

  // report.tests has the notes that end these rows.
  shown = rows_under("Unscheduled work", matched, grace)
  expect shown.size == unscheduled.size
  for at, row in by_time(unscheduled) { expect shown[at].starts_with(row) }
}
