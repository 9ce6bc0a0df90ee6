// Every rebuilt piece of work and every unpaired punch, as CSV for payroll.
import csv
import zone { Zone }
import ./matching { Matched }
import ./spans { Minute, Span }
import ./times
import ./week { Person, PersonId }

data Row {
  badge: Text,
  name: Text,
  kind: Text,
  start: Text = "",
  end: Text = "",
  minutes: Int? = none,
  post: Text = "",
  rostered_badge: Text = "",
  unpaired_punch: Text = "",
}

Row is csv.Csv

pub fn text(matched: Matched, site: Zone) -> Text {
  var writer =
    csv.Writer.for_people(',', List.filled(9, csv.ColumnFormat.general), line_ending: :lf)
  writer.write_header<Row>()
  for id in 0..matched.week.people.size {
    for (_, row) in rows(matched, id, site).sorted_by(((time, _)) => time) {
      writer.write_record(row) catch _ { panic("text and whole numbers can always be written") }
    }
  }

  writer.take_text()
}

// Returns each row with the time to sort it by.
fn rows(matched: Matched, id: PersonId, site: Zone) -> List<(Minute, Row)> {
  person = matched.week.people[id]
  var found = List<(Minute, Row)>()
  for credit in person.account.credits {
    slot = matched.week.slots[credit.shift]
    row = work_row(person, matched.basis(id, credit.shift).name, credit.span, site)
    rostered_badge = matched.week.people[slot.owner].badge
    found.push((credit.span.start, Row { ..row, post: slot.post, rostered_badge }))
  }

  for span in person.account.spare {
    found.push((span.start, work_row(person, "unscheduled", span, site)))
  }

  for punch in person.account.card.unpaired {
    kind = "missing {punch.missing.label}"
    unpaired_punch = times.exact(punch.time, site)
    found.push((punch.time, Row { badge: person.badge, name: person.name, kind, unpaired_punch }))
  }

  found
}

fn work_row(person: Person, kind: Str, span: Span, site: Zone) -> Row {
  Row {
    badge: person.badge,
    name: person.name,
    kind,
    start: times.exact(span.start, site),
    end: times.exact(span.end, site),
    minutes: span.length(),
  }
}
