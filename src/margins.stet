// Counts a few minutes either side of a shift as part of it.
import ./account { Credit }
import ./cover { Takers }
import ./spans { Span }
import ./week { PersonId, Week }

// Call this last, so that it only gets time that would be unscheduled.
pub fn credit(edit week: Week, takers: Takers) {
  claim week.follows(old week)

  if week.settings.margin == 0 { return }
  for id in 0..week.people.size {
    // Time in two margins goes to the shift that's closer to its end of the stretch.
    ends = short_ends(week, takers, id).sorted_by(end => (end.span.length(), end.shift))
    week.credit_margins(id, ends)
  }
}

// The ends of the person's stretches that are within the margin of a shift that they didn't just
// cover.
fn short_ends(week: Week, takers: Takers, id: PersonId) -> List<Credit> {
  account = week.people[id].account
  var ends = List<Credit>()
  for Credit { shift, span } in account.credits {
    slot = week.slots[shift]
    if slot.owner != id and takers.get(shift) != id { continue }
    for stretch in account.card.stretches {
      if span.start == slot.span.start and stretch.start < span.start < stretch.end {
        ends.push(Credit { shift, span: Span { start: stretch.start, end: span.start } })
      }

      if span.end == slot.span.end and stretch.start < span.end < stretch.end {
        ends.push(Credit { shift, span: Span { start: span.end, end: stretch.end } })
      }
    }
  }

  ends.filter(end => end.span.length() <= week.settings.margin)
}
