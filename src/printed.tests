// Reads back what's printed for generated weeks, and compares it with the accounts.
import zone { Zone }
import ./lapses
import ./matching { Matched }
import ./posts
import ./report
import ./settings { Settings }
import ./spans { Span }
import ./timesheet
import ./week { Person }
import ./helpers/output { rows_under }
import ./helpers/generated_weeks { Event, count_minutes, files_of, holds, is_clocked_in, spells }

fn clock(minute: Int) -> Text {
  of_day = minute.floor_mod(1440)
  "{(of_day / 60).zero_pad(2)}:{(of_day % 60).zero_pad(2)}"
}

// The generated weeks are all within these days.
fn stamp(minute: Int) -> Text {
  days = ["1969-12-31", "1970-01-01", "1970-01-02", "1970-01-03"]
  "{days[minute.floor_div(1440) + 1]} {clock(minute)}"
}

fn friendly(minute: Int) -> Text {
  days = ["Wed 31 Dec", "Thu 1 Jan", "Fri 2 Jan", "Sat 3 Jan"]
  "{days[minute.floor_div(1440) + 1]} {clock(minute)}"
}

fn when(span: Span) -> Text {
  if span.end - span.start >= 23 * 60 { return "{friendly(span.start)} to {friendly(span.end)}" }
  "{friendly(span.start)}-{clock(span.end)}"
}

fn amount(minutes: Int) -> Text {
  match minutes {
    0 => "-"
    1..=59 => "{minutes}m"
    else => "{minutes / 60}h {(minutes % 60).zero_pad(2)}m"
  }
}

// Holds every minute of every generated week.
const whole_week = Span { start: -60, end: 3500 }

fn printed(matched: Matched, grace: Size = 5) -> Text {
  report.text(matched, Zone.new_utc(), grace)
}

// Rows at the same time stay in the order given.
fn by_time(rows: [(Int, Text)]) -> List<Text> {
  rows.sorted_by(((time, _)) => time).map(((_, row)) => row)
}

fn is_in_swap(matched: Matched, shift: Int, partner: Int) -> Bool {
  slots = matched.week.slots
  matched.swaps.any(
    swap => (swap.first == shift and slots[swap.second].owner == partner)
      or (swap.second == shift and slots[swap.first].owner == partner)
  )
}

fn work_row(person: Person, kind: Str, span: Span, shift: Str) -> (Int, Text) {
  times = "{stamp(span.start)},{stamp(span.end)},{span.end - span.start}"
  (span.start, "{person.badge},,{kind},{times},{shift},")
}

test "the timesheet has one row for each credit, spare piece and lone punch, in order" (
  events: List<Event>,
) {
  matched = files_of(events).matched()
  week = matched.week
  var expected = List<Text>()
  for id, person in week.people {
    var rows = person.account.spare.map(span => work_row(person, "unscheduled", span, ","))
    for credit in person.account.credits {
      slot = week.slots[credit.shift]
      other_kind = if is_in_swap(matched, credit.shift, id) { "swap" } else { "cover" }
      kind = if slot.owner == id { "own" } else { other_kind }
      rows.push(work_row(person, kind, credit.span, "{slot.post},{week.people[slot.owner].badge}"))
    }

    for punch in person.account.card.unpaired {
      half = if punch.missing is :either { "entry or exit" } else { punch.missing.name }
      rows.push((punch.time, "{person.badge},,missing {half},,,,,,{stamp(punch.time)}"))
    }

    expected.append(by_time(rows))
  }

  expect timesheet.text(matched, Zone.new_utc()).lines()[1..].map(line => "{line}") == expected
}

test "each person's totals are their minutes, counted one at a time" (events: List<Event>) {
  files = files_of(events)
  matched = files.matched()
  week = matched.week
  var expected: List<Text> = ["Rostered Worked Own shifts Others' Unscheduled"]
  for id, person in week.people {
    var own = 0, others = 0, unscheduled = 0
    for minute in whole_week.start..whole_week.end {
      if person.account.credits.first_where(credit => holds(credit.span, minute)) is some(credit) {
        if week.slots[credit.shift].owner == id { own += 1 } else { others += 1 }
      } else if is_clocked_in(person, minute) {
        unscheduled += 1
      }
    }

    rostered = files.roster
      .filter(shift => shift.badge == person.badge)
      .sum(shift => shift.span.end - shift.span.start)
    totals = [rostered, own + others + unscheduled, own, others, unscheduled]
    note = match person.account.card.unpaired.size {
      0 => ""
      1 => " 1 punch missing"
      else => " {person.account.card.unpaired.size} punches missing"
    }

    expected.push("{person.badge} {totals.map(minutes => amount(minutes)).join(" ")}{note}")
  }

  expect rows_under("Totals by person", printed(matched)) == expected
}

type Grace = Int where 0 <= it <= 90

test "each post's totals are all of its spells, and those over the grace are listed" (
  events: List<Event>,
  grace: Grace,
) {
  matched = files_of(events).matched()
  var totals: List<Text> = ["Empty Unconfirmed"], listed = List<(Int, Text)>()
  for post in posts.survey(matched) {
    var row = copy post.name
    for (gaps, verdict) in [
      (post.empty, "empty"),
      (post.unconfirmed, "unconfirmed: a punch is missing"),
    ] {
      minutes = count_minutes(whole_week, minute => gaps.any(span => holds(span, minute)))
      row.add(" {amount(minutes)}")
      for span in gaps.filter(span => span.length() > grace) {
        listed.push((span.start, "{when(span)} {post.name} {amount(span.length())} {verdict}"))
      }
    }

    totals.push(row)
  }

  expect rows_under("Totals by post", printed(matched, grace)) == totals
  expect rows_under("Empty posts", printed(matched, grace)) == by_time(listed)
}

test "the report flags each lone punch" (events: List<Event>) {
  matched = files_of(events).matched()
  var expected = List<(Int, Text)>()
  for person in matched.week.people {
    for punch in person.account.card.unpaired {
      problem = match punch.missing {
        :exit => "clocked in, but no exit"
        :entry => "clocked out, but no entry"
        :either => "punched once, in or out"
      }

      expected.push((punch.time, "{friendly(punch.time)} {person.badge} {problem}"))
    }
  }

  expect rows_under("Missing punches", printed(matched)) == by_time(expected)
}

fn is_credited(person: Person, shift: Int, minute: Int) -> Bool {
  person.account.credits.any(credit => credit.shift == shift and holds(credit.span, minute))
}

test "the report shows each swap, with the minutes that were credited" (events: List<Event>) {
  matched = files_of(events).matched()
  week = matched.week
  var expected = List<Text>()
  for at, swap in matched.swaps.sorted_by(swap => swap.first) {
    for (shift, other) in [(swap.first, swap.second), (swap.second, swap.first)] {
      slot = week.slots[shift]
      partner = week.people[week.slots[other].owner]
      worked = amount(count_minutes(slot.span, minute => is_credited(partner, shift, minute)))
      label = if shift == swap.first { "{at + 1}. " } else { "" }
      what = "{partner.badge} worked {worked} of it for {week.people[slot.owner].badge}"
      expected.push("{label}{when(slot.span)} {slot.post} {what}")
    }
  }

  expect rows_under("Likely swaps", printed(matched)) == expected
}

test "the report shows each lapse, against the person who was due" (
  events: List<Event>,
  grace: Grace,
) {
  matched = files_of(events).matched()
  week = matched.week
  var missed = List<Text>(), partial = List<Text>()
  for lapse in lapses.find(matched, grace) {
    slot = week.slots[lapse.shift]
    row = "{when(slot.span)} {slot.post} {week.people[lapse.person].badge}"
    (length, from, to) =
      (amount(lapse.span.length()), clock(lapse.span.start), clock(lapse.span.end))
    match lapse.kind {
      :late => partial.push("{row} {length} late, in at {to}")
      :left_early => partial.push("{row} left {length} early, at {from}")
      :away => partial.push("{row} away for {length}, {from}-{to}")
      :missed => {
        open = count_minutes(
          slot.span,
          minute => not week.people.any(person => is_credited(person, lapse.shift, minute)),
        )
        part = if open == slot.span.length() { "" } else { "{amount(open)} " }
        missed.push(if open == 0 { "{row} covered" } else { "{row} {part}not covered" })
      }
    }
  }

  expect rows_under("Missed shifts", printed(matched, grace)) == missed
  expect rows_under("Late, early or away", printed(matched, grace)) == partial
}

test "the report shows the cover and the unscheduled work that are over the grace" (
  events: List<Event>,
  grace: Grace,
) {
  matched = files_of(events).matched()
  week = matched.week
  var covered = List<Text>()
  for shift, slot in week.slots {
    var helpers = 0, pieces = List<(Int, Text)>()
    for id, person in week.people {
      if id == slot.owner or is_in_swap(matched, shift, id) { continue }
      worked = spells(slot.span, minute => is_credited(person, shift, minute))
      if worked.sum(span => span.length()) <= grace { continue }
      helpers += 1
      for span in worked {
        hours = "{clock(span.start)}-{clock(span.end)}"
        pieces.push((span.start, "{hours} {person.badge}, {amount(span.length())}"))
      }
    }

    if helpers == 0 { continue }
    kind = if helpers > 1 { "split cover" } else { "cover" }
    covered.push("{when(slot.span)} {slot.post} {kind} for {week.people[slot.owner].badge}")
    covered.append(by_time(pieces))
  }

  expect rows_under("Cover", printed(matched, grace)) == covered

  var unscheduled = List<(Int, Text)>()
  for person in week.people {
    for span in spells(
      whole_week,
      minute => person.account.spare.any(part => holds(part, minute)),
    ) {
      if span.length() <= grace { continue }
      unscheduled.push((span.start, "{when(span)} {person.badge} {amount(span.length())}"))
    }
  }

  // report.tests has the notes that end these rows.
  shown = rows_under("Unscheduled work", printed(matched, grace))
  expect shown.size == unscheduled.size
  for at, row in by_time(unscheduled) { expect shown[at].starts_with(row) }
}

// Both sides of each slip in the generated weeks, and margins that take in whole shifts.
const margin_sizes: [Size] = [0, 1, 2, 9, 10, 44, 45, 250, 1000]

// The shift that README.md's rules give this unscheduled minute to. `plain` has no margin.
fn margin_shift(plain: Matched, id: Size, stretch: Span, minute: Int, margin: Size) -> Int? {
  person = plain.week.people[id]
  var wanted_by = List<(Int, Int)>()
  for shift, slot in plain.week.slots {
    if slot.owner != id and not is_in_swap(plain, shift, id) { continue }
    for (is_beyond, edge, length) in [
      (minute < slot.span.start, Int(slot.span.start), slot.span.start - stretch.start),
      (minute >= slot.span.end, slot.span.end - 1, stretch.end - slot.span.end),
    ] {
      if is_beyond
          and length <= margin
          and holds(stretch, edge)
          and is_credited(person, shift, edge) {
        wanted_by.push((length, shift))
      }
    }
  }

  wanted_by.min().map(((_, shift)) => shift)
}

// An unbroken part of one stretch that goes to one shift, or to none.
data Piece { span: Span, shift: Int? }

fn pieces_with_margin(plain: Matched, id: Size, margin: Size) -> List<Piece> {
  account = plain.week.people[id].account
  var pieces = List<Piece>()
  for stretch in account.card.stretches {
    for minute in stretch.start..stretch.end {
      credited: Int? = account.credits.first_where(credit => holds(credit.span, minute))?.shift
      shift = credited else margin_shift(plain, id, stretch, minute, margin)
      if minute > stretch.start and pieces[pieces.size - 1].shift == shift {
        pieces[pieces.size - 1].span.end = minute + 1
      } else {
        pieces.push(Piece { span: Span { start: minute, end: minute + 1 }, shift })
      }
    }
  }

  pieces
}

fn piece_row(plain: Matched, id: Size, piece: Piece) -> Text {
  week = plain.week
  shift = piece.shift else return work_row(week.people[id], "unscheduled", piece.span, ",").1
  slot = week.slots[shift]
  other_kind = if is_in_swap(plain, shift, id) { "swap" } else { "cover" }
  kind = if slot.owner == id { "own" } else { other_kind }
  work_row(week.people[id], kind, piece.span, "{slot.post},{week.people[slot.owner].badge}").1
}

fn sheet_rows(matched: Matched, is_missing: Bool) -> List<Text> {
  shown = timesheet.text(matched, Zone.new_utc())
  shown.lines()[1..].filter(line => line.contains("missing") == is_missing).map(line => "{line}")
}

test "with a margin, the timesheet has each minute where the margin's rules put it" (
  events: List<Event>,
) {
  files = files_of(events)
  plain = files.matched()
  for margin in margin_sizes {
    var expected = List<Text>()
    for id in 0..plain.week.people.size {
      expected.append(
        pieces_with_margin(plain, id, margin).map(piece => piece_row(plain, id, piece))
      )
    }

    matched = files.matched(Settings { margin })
    expect sheet_rows(matched, is_missing: false) == expected
    expect sheet_rows(matched, is_missing: true) == sheet_rows(plain, is_missing: true)
  }
}

test "time in a margin leaves Unscheduled work for its shift's total" (events: List<Event>) {
  files = files_of(events)
  plain = files.matched()
  slots = plain.week.slots
  for margin in margin_sizes {
    matched = files.matched(Settings { margin })
    shown_totals = rows_under("Totals by person", printed(matched))
    var unscheduled = List<(Int, Text)>()
    for id, person in plain.week.people {
      var own = 0, others = 0, spare = List<Span>()
      for piece in pieces_with_margin(plain, id, margin) {
        match piece.shift {
          some(shift) if slots[shift].owner == id => own += piece.span.length()
          some(_) => others += piece.span.length()
          none => spare.push(piece.span)
        }
      }

      rest = spans.total(spare)
      totals = [own + others + rest, own, others, rest].map(minutes => amount(minutes))
      rostered = amount(person.shifts.sum(shift => slots[shift].span.length()))
      expect shown_totals[id + 1].starts_with("{person.badge} {rostered} {totals.join(" ")}")
      for span in spans.merged(spare) {
        unscheduled.push((span.start, "{when(span)} {person.badge} {amount(span.length())}"))
      }
    }

    shown = rows_under("Unscheduled work", printed(matched, grace: 0))
    expect shown.size == unscheduled.size
    for at, row in by_time(unscheduled) { expect shown[at].starts_with(row) }
  }
}

// "No differences" appears once the last line of unscheduled work has gone.
fn other_sections(matched: Matched, grace: Size) -> List<Text> {
  changing: [Str] = ["Unscheduled work\n", "Totals by person\n", "No differences"]
  sections = printed(matched, grace).split_text("\n\n").map(section => "{section}")
  sections.filter(section => not changing.any(title => section.starts_with(title)))
}

test "in the report, the margin only changes unscheduled work and each person's totals" (
  events: List<Event>,
  grace: Grace,
) {
  files = files_of(events)
  expected = other_sections(files.matched(), grace)
  for margin in margin_sizes {
    expect other_sections(files.matched(Settings { margin }), grace) == expected
  }
}
