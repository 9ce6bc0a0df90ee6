// Writes files of corrections for generated weeks, and checks what's printed against README.md's
// rules. The model shares no code with the program's corrections.
import zone { Zone }
import ./input { Punch }
import ./matching { Matched }
import ./report
import ./settings { Settings }
import ./spans { Span }
import ./targets { Targets }
import ./timecard { Timecard }
import ./times
import ./timesheet
import ./week { Person }
import ./helpers/output { cells_of, findings, rows_under }
import ./helpers/generated_weeks { Badge, Event, Files, files_of }

table Nudge | minutes: Int {
  same      | 0
  before    | -2
  after     | 1
  later     | 90
}

// Numbers pick among the week's punches or shifts, so that most rows refer to something.
type Wish = void(u8) | came(u8, Nudge) | left(u8, Nudge) | took(u8, Badge) | no_swap(u8)

data Row { badge: Text, action: Text, time: Minute, from: Text = "" }

fn Row.is_mark(self) -> Bool { @action == "in" or @action == "out" }

fn Row.names(self, shift: Shift) -> Bool {
  owner = if @action == "took" { @from } else { @badge }
  (@action == "took" or @action == "no-swap") and shift.badge == owner and shift.span.start == @time
}

fn punch_row(files: Files, action: Str, pick: u8, nudge: Nudge) -> Row? {
  punch = try files.punches.get(Int(pick) % max(files.punches.size, 1))
  Row { badge: punch.badge, action, time: punch.time + nudge.minutes }
}

fn shift_row(files: Files, action: Str, pick: u8, taker: Badge?) -> Row? {
  shift = try files.roster.get(Int(pick) % max(files.roster.size, 1))
  Row { badge: taker?.name else shift.badge, action, time: shift.span.start, from: shift.badge }
}

fn rows_of(files: Files, wishes: [Wish]) -> List<Row> {
  wishes.first_items(12).filter_map(wish => match wish {
    :void(pick) => punch_row(files, "void", pick, :same)
    :came(pick, nudge) => punch_row(files, "in", pick, nudge)
    :left(pick, nudge) => punch_row(files, "out", pick, nudge)
    :took(pick, taker) => shift_row(files, "took", pick, taker)
    :no_swap(pick) => shift_row(files, "no-swap", pick, none)
  })
}

fn is_bad(row: Row, earlier: [Row], files: Files) -> Bool {
  badges = files.roster.map(shift => shift.badge) + files.punches.map(punch => punch.badge)
  if not badges.has(row.badge) { return true }
  same_minute = earlier.filter(other => other.badge == row.badge and other.time == row.time)
  if row.is_mark() { return same_minute.any(other => other.is_mark()) }
  if row.action == "void" {
    return same_minute.count(other => other.action == "void")
      >= files.punches.count(punch => punch == Punch { badge: row.badge, time: row.time })
  }

  [shift] = files.roster.filter(each => row.names(each)) else return true
  earlier.any(other => other.names(shift)) or (row.action == "took" and row.from == row.badge)
}

fn good_rows(files: Files, wishes: [Wish]) -> List<Row> {
  var good = List<Row>()
  for row in rows_of(files, wishes) {
    if not is_bad(row, good, files) { good.push(row) }
  }

  good
}

fn stamp(time: Minute) -> Text { times.exact(time, Zone.new_utc()) }

// The row at position 0 is on line 2.
fn settled(files: Files, rows: [Row]) -> Matched {
  lines = rows.map(row => "{row.badge},{row.action},{stamp(row.time)},{row.from},why\n")
  text = "badge,action,time,from,reason\n{lines.join("")}"
  read = input.correction_list(text, Zone.new_utc(), Targets(files.roster, files.punches))
  matching.reconcile(files.roster, files.punches, Settings {}, read)
}

fn lines_where(rows: [Row], is_wanted: fn(Row) -> Bool) -> List<Int> {
  List.filled_by(rows.size, at => at + 2).filter(line => is_wanted(rows[line - 2]))
}

// The files as a supervisor would have had to edit them, apart from the ins and outs.
fn edited(files: Files, rows: [Row]) -> Files {
  var punches = copy files.punches
  for row in rows.filter(row => row.action == "void") {
    at = punches.find(Punch { badge: row.badge, time: row.time }) else panic("the row is good")
    _ = punches.remove(at)
  }

  roster = files.roster.map(shift => Shift {
    ..shift,
    badge: rows.first_where(row => row.names(shift))?.badge else shift.badge,
  })

  Files { roster, punches }
}

test "just the bad rows are refused" (events: List<Event>, wishes: List<Wish>) {
  files = files_of(events)
  rows = rows_of(files, wishes)
  var refused = List<Int>()
  _ = settled(files, rows) catch e {
    refused = e.mistakes.map(mistake => mistake.line)
    files.matched()
  }

  expect refused == List
    .filled_by(rows.size, at => at + 2)
    .filter(line => is_bad(rows[line - 2], rows[..line - 2], files))
}

test "every correction is listed, and the heading is about the files alone" (
  events: List<Event>,
  wishes: List<Wish>,
) {
  files = files_of(events)
  rows = good_rows(files, wishes)
  left = edited(files, rows).punches
  var expected = List<Text>()
  for at, row in rows {
    how = if left.has(Punch { badge: row.badge, time: row.time }) { "marked" } else { "added" }
    done = match row.action {
      "in" | "out" => "{how} {row.action}"
      "took" => "took from {row.from}"
      else => row.action
    }

    expected.push("{at + 2}. {times.friendly(row.time, Zone.new_utc())} {row.badge} {done} why")
  }

  shown = report.text(settled(files, rows), Zone.new_utc(), 5)
  expect rows_under("Corrections", shown) == expected
  expect shown.lines()[..2] == report.text(files.matched(), Zone.new_utc(), 5).lines()[..2]
}

test "no time is invented, no punch is lost, and nobody loses their totals" (
  events: List<Event>,
  wishes: List<Wish>,
) {
  files = files_of(events)
  rows = good_rows(files, wishes)
  var expected = edited(files, rows).punches.map(punch => (punch.badge, punch.time))
  for row in rows.filter(row => row.is_mark()) { expected.push_unique((row.badge, row.time)) }

  people = settled(files, rows).week.people
  shown = people.flat_map(person => person.account.card.times().map(time => (person.badge, time)))
  expect shown.sorted() == expected.sorted()
  expect people.map(person => person.badge)
    == files.matched().week.people.map(person => person.badge)
}

test "no guess overrules a correction" (events: List<Event>, wishes: List<Wish>) {
  files = files_of(events)
  rows = good_rows(files, wishes)
  matched = settled(files, rows)
  for person in matched.week.people {
    card = person.account.card
    own = rows.filter(row => row.badge == person.badge)
    ins = own.filter(row => row.action == "in").map(row => row.time)
    outs = own.filter(row => row.action == "out").map(row => row.time)
    entries = card.stretches.map(stretch => stretch.start)
      + card.unpaired.filter(punch => punch.missing is :exit).map(punch => punch.time)
    exits = card.stretches.map(stretch => stretch.end)
      + card.unpaired.filter(punch => punch.missing is :entry).map(punch => punch.time)
    expect ins.all(time => entries.has(time)) and outs.all(time => exits.has(time))

    // Anything up to five minutes after an `in` is a double tap, unless it's marked too.
    for start in ins {
      next =
        card.times().filter(time => time > start + 5 or (time > start and (ins + outs).has(time)))
      if next.min() is some(end) and outs.has(end) {
        expect card.stretches.has(Span { start, end })
      }
    }
  }

  for id, slot in matched.week.slots {
    row = rows[(slot.settled_by else continue).line - 2]
    expect slot.is_taken() == (row.action == "took")
    expect matched.week.people[slot.owner].badge == row.badge and slot.span.start == row.time
    expect not matched.traded_to.has(id)
  }

  expect matched.week.slots.filter_map(slot => slot.settled_by?.line).sorted()
    == lines_where(rows, row => row.action == "took" or row.action == "no-swap")
}

// Everybody also punches at each end of their corrected shifts, so that most of those are worked.
test "nobody's work at a shift that they took is credited to one that they didn't" (
  events: List<Event>,
  takings: List<(u8, Badge)>,
) {
  var files = files_of(events)
  rows = good_rows(files, takings.map(((pick, taker)) => Wish.took(pick, taker)))
  for shift in edited(files, rows).roster {
    for time in [shift.span.start, shift.span.end] {
      files.punches.push_unique(Punch { badge: shift.badge, time })
    }
  }

  week = settled(files, rows).week
  for id, slot in week.slots {
    if slot.settled_by is none or week.is_missed(id) { continue }
    for credit in week.people[slot.owner].account.credits {
      expect credit.span.overlap(slot.span) == 0 or week.slots[credit.shift].settled_by is not none
    }
  }
}

test "voids and taken shifts give what editing the files would" (
  events: List<Event>,
  wishes: List<Wish>,
) {
  files = files_of(events)
  rows = good_rows(files, wishes)
  plain = edited(files, rows)
  rest = rows
    .filter(row => row.action != "void")
    .map(row => if row.action == "took" { Row { ..row, action: "no-swap" } } else { row })

  // Editing can leave a badge in neither file, or give somebody two shifts that start together.
  if rest.any(row => is_bad(row, [], plain)) { return }
  (corrected, by_hand) = (settled(files, rows), settled(plain, rest))
  if takes_over_own_hours(files, rows) {
    expect cards(corrected) == cards(by_hand)
  } else {
    expect findings(corrected).timesheet.filter(cells => cells[2] != "void")
      == findings(by_hand).timesheet
  }
}

// Whether somebody took a shift that shares minutes with one that the roster gave them. The taken
// one then comes first, which no edit of the roster could say.
fn takes_over_own_hours(files: Files, rows: [Row]) -> Bool {
  tooks = rows.filter(row => row.action == "took")
  kept = files.roster.filter(shift => not tooks.any(row => row.names(shift)))
  tooks.any(
    row => files.roster.any(
      taken => row.names(taken)
        and kept.any(own => own.badge == row.badge and own.span.overlap(taken.span) > 0)
    )
  )
}

fn cards(matched: Matched) -> List<(Text, Timecard)> {
  matched.week.people
    .map(person => (person.badge, person.account.card))
    .filter(((_, card)) => not card.times().is_empty())
}

test "the order of the rows changes no finding" (events: List<Event>, wishes: List<Wish>) {
  files = files_of(events)
  rows = good_rows(files, wishes)
  backward = Files { roster: files.roster.reversed(), punches: files.punches.reversed() }
  expect findings(settled(files, rows)) == findings(settled(backward, rows.reversed()))
}

// The lines that belong in the last column of the person's row that starts or is flagged then.
fn expected_lines(
  matched: Matched,
  person: Person,
  kind: Str,
  time: Minute,
  rows: [Row],
) -> List<Int> {
  is_said = (
    Row { badge: person.badge, action: "in", time },
    Row { badge: person.badge, action: "out", time },
  )
  if kind == "missing exit" { return lines_where(rows, row => row == is_said.0) }
  if kind == "missing entry" { return lines_where(rows, row => row == is_said.1) }
  if kind == "missing entry or exit" { return [] }

  stretch = person.account.card.stretches.first_where(each => each.start <= time < each.end)
    else panic("the row is work")
  credit = person.account.credits.first_where(each => each.span.start == time)
  lines = lines_where(
    rows,
    row => row == Row { ..is_said.0, time: stretch.start }
      or row == Row { ..is_said.1, time: stretch.end },
  )
  shift_line = if credit is some(found) {
    matched.week.slots[found.shift].settled_by?.line
  } else {
    none
  }

  (lines + (if shift_line is some(line) { [line] } else { List<Int>() })).sorted()
}

test "each row of the timesheet has just its corrections, and each void has a row" (
  events: List<Event>,
  wishes: List<Wish>,
) {
  files = files_of(events)
  rows = good_rows(files, wishes)
  matched = settled(files, rows)
  var voids = List<Int>(), order = List<(Text, Minute, Bool)>()
  sheet = timesheet.text(matched, Zone.new_utc(), with_corrections: true)
  for cells in cells_of(sheet)[1..] {
    (badge, kind) = (cells[0], cells[2])
    time = times.parse(cells[3] + cells[8], Zone.new_utc())
    lines = cells[9].words().map(word => word.to_int() else panic("it's a line number"))
    order.push((badge, time, kind != "void"))
    if kind == "void" {
      expect lines.map(line => rows[line - 2]) == [Row { badge, action: "void", time }]
      voids.append(lines)
    } else {
      person =
        matched.week.people.first_where(each => each.badge == badge) else panic("no such badge")
      expect lines == expected_lines(matched, person, kind, time, rows)
    }
  }

  expect voids.sorted() == lines_where(rows, row => row.action == "void")
  expect order.is_sorted()
}

// This one goes by what the supervisor wants, and not by the rules.
test "whatever the clock and the roster say, corrections can get any hours paid" (
  events: List<Event>,
  ends: List<u16>,
) {
  files = files_of(events)
  badge = files.roster.first()?.badge else return
  edges = Set.of(ends.first_items(8).map(end => Minute(Int(end) % 3000))).keys().sorted()
  really = edges.chunks(2)
    .filter(pair => pair.size == 2)
    .map(pair => Span { start: pair[0], end: pair[1] })
  rows = files.punches
      .filter(punch => punch.badge == badge)
      .map(punch => Row { badge, action: "void", time: punch.time })
    + really.map(span => Row { badge, action: "in", time: span.start })
    + really.map(span => Row { badge, action: "out", time: span.end })
  person =
    settled(files, rows).week.people.first_where(each => each.badge == badge) else panic("lost")
  expect person.account.card.stretches == really and person.account.card.unpaired.is_empty()
}
