// Every rebuilt piece of work and every unpaired or voided punch, as CSV for payroll.
import csv
import zone { Zone }
import ./matching { Matched }
import ./spans { Minute, Span }
import ./times
import ./week { Person, PersonId }

data Row {
  badge: Text,
  name: Text,
  kind: Text,
  start: Text = "",
  end: Text = "",
  minutes: Text = "",
  post: Text = "",
  rostered_badge: Text = "",
  unpaired_punch: Text = "",
  corrections: Text = "",
}

Row is csv.Csv

fn Row.cells(self) -> List<Text> {
  [
    @badge,
    @name,
    @kind,
    @start,
    @end,
    @minutes,
    @post,
    @rostered_badge,
    @unpaired_punch,
    @corrections,
  ]
}

// The last column is left out unless there's a file of corrections.
pub fn text(matched: Matched, site: Zone, with_corrections: Bool = false) -> Text {
  header = csv.column_names<Row>()
  width = if with_corrections { header.size } else { header.size - 1 }
  var writer = csv.Writer.for_people(',', line_ending: :lf)
  writer.write_row(header[..width])
  for id in 0..matched.week.people.size {
    for (_, row) in rows(matched, id, site).sorted_by(((time, _)) => time) {
      writer.write_row(row.cells()[..width])
    }
  }

  writer.take_text()
}

// Returns each row with the time to sort it by. Among rows of one time, voids come first.
fn rows(matched: Matched, id: PersonId, site: Zone) -> List<(Minute, Row)> {
  person = matched.week.people[id]
  var found = List<(Minute, Row)>()
  for correction in person.corrections {
    row = punch_row(person, "void", correction.time, site)
    found.push((correction.time, Row { ..row, corrections: "{correction.line}" }))
  }

  for credit in person.account.credits {
    slot = matched.week.slots[credit.shift]
    row = work_row(person, matched.basis(id, credit.shift).name, credit.span, site)
    rostered_badge = matched.week.people[slot.owner].badge
    found.push((credit.span.start, Row { ..row, post: slot.post, rostered_badge }))
  }

  for span in person.account.spare {
    found.push((span.start, work_row(person, "unscheduled", span, site)))
  }

  for punch in person.account.card.unpaired {
    found.push((punch.time, punch_row(person, "missing {punch.missing.label}", punch.time, site)))
  }

  found
}

fn punch_row(person: Person, kind: Str, time: Minute, site: Zone) -> Row {
  Row { badge: person.badge, name: person.name, kind, unpaired_punch: times.exact(time, site) }
}

fn work_row(person: Person, kind: Str, span: Span, site: Zone) -> Row {
  Row {
    badge: person.badge,
    name: person.name,
    kind,
    start: times.exact(span.start, site),
    end: times.exact(span.end, site),
    minutes: "{span.length()}",
  }
}
