// Every rebuilt piece of work and every unpaired or voided punch, as CSV for payroll.
import csv
import zone { Zone }
import ./matching { Matched }
import ./spans { Minute, Span }
import ./timecard { Direction }
import ./times
import ./week { Person, PersonId }

data Row {
  badge: Text,
  name: Text,
  kind: Text,
  start: Text = "",
  end: Text = "",
  minutes: Text = "",
  post: Text = "",
  rostered_badge: Text = "",
  unpaired_punch: Text = "",
  corrections: List<Int> = [],  // their line numbers
}

const header: [Text] = [
  "badge", "name", "kind", "start", "end", "minutes", "post", "rostered_badge", "unpaired_punch",
  "corrections",
]

fn Row.cells(self) -> List<Text> {
  [
    @badge,
    @name,
    @kind,
    @start,
    @end,
    @minutes,
    @post,
    @rostered_badge,
    @unpaired_punch,
    @corrections.sorted().map(line => "{line}").join(" "),
  ]
}

// The last column is left out unless there's a file of corrections.
pub fn text(matched: Matched, site: Zone, with_corrections: Bool = false) -> Text {
  width = if with_corrections { header.size } else { header.size - 1 }
  var writer = csv.Writer.for_people(',', line_ending: :lf)
  writer.write_row(header[..width])
  for id in 0..matched.week.people.size {
    for (_, row) in rows(matched, id, site).sorted_by(((time, _)) => time) {
      writer.write_row(row.cells()[..width])
    }
  }

  writer.take_text()
}

// Returns each row with the time to sort it by. Among rows of one time, voids come first.
fn rows(matched: Matched, id: PersonId, site: Zone) -> List<(Minute, Row)> {
  person = matched.week.people[id]
  var found = List<(Minute, Row)>()
  for correction in person.corrections.filter(each => each.action is :void) {
    row = punch_row(person, "void", correction.time, site)
    found.push((correction.time, Row { ..row, corrections: [correction.line] }))
  }

  for credit in person.account.credits_with_margins() {
    slot = matched.week.slots[credit.shift]
    var row = work_row(person, matched.basis(id, credit.shift).name, credit.span, site)
    if slot.settled_by is some(settlement) { row.corrections.push(settlement.line) }
    rostered_badge = matched.week.people[slot.owner].badge
    found.push((credit.span.start, Row { ..row, post: slot.post, rostered_badge }))
  }

  for span in person.account.spare {
    found.push((span.start, work_row(person, "unscheduled", span, site)))
  }

  for punch in person.account.card.unpaired {
    row = punch_row(person, "missing {punch.missing.label}", punch.time, site)
    lines = mark_lines(
      person,
      (time, direction) => time == punch.time and direction.lacks == punch.missing,
    )
    found.push((punch.time, Row { ..row, corrections: lines }))
  }

  found
}

fn punch_row(person: Person, kind: Str, time: Minute, site: Zone) -> Row {
  Row { badge: person.badge, name: person.name, kind, unpaired_punch: times.exact(time, site) }
}

fn work_row(person: Person, kind: Str, span: Span, site: Zone) -> Row {
  Row {
    badge: person.badge,
    name: person.name,
    kind,
    start: times.exact(span.start, site),
    end: times.exact(span.end, site),
    minutes: "{span.length()}",
    corrections: lines_at_ends(person, span),
  }
}

// The corrections at the ends of the whole stretch that this piece of work is part of.
fn lines_at_ends(person: Person, piece: Span) -> List<Int> {
  if person.corrections.is_empty() { return [] }
  stretch = person.account.card.stretches.first_where(each => each.overlap(piece) > 0)
    else panic("all work is part of a stretch")
  mark_lines(
    person,
    (time, direction) => time == (if direction is :entry { stretch.start } else { stretch.end }),
  )
}

// The direction matters, since one stretch can end in the minute that the next starts.
fn mark_lines(person: Person, is_wanted: fn(Minute, Direction) -> Bool) -> List<Int> {
  person.corrections
    .filter(each => each.action is :mark(direction) and is_wanted(each.time, direction))
    .map(each => each.line)
}
