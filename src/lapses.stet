// Where people fell short of the shifts that they were due at.
import ./account { ShiftId }
import ./attendance { is_in_doubt }
import ./matching { Matched }
import ./settings { longest_break }
import ./spans { Span, depth, minutes_held }
import ./swaps
import ./week { PersonId }

pub type Kind = missed | late | left_early | away

// `span` is the time for which the person wasn't there, or the whole of a missed shift.
pub data Lapse { person: PersonId, shift: ShiftId, kind: Kind, span: Span }

// The person was due at the shift, and their card leaves none of the lapse in doubt. They weren't
// on the clock for any of it, or if the shift was missed, for as much as a quarter.
spec fn is_fair(lapse: Lapse, matched: Matched) -> Bool {
  week = matched.week
  if lapse.shift >= week.slots.size or lapse.person >= week.people.size { return false }
  due = matched.traded_to.get(lapse.shift) else week.slots[lapse.shift].owner
  if lapse.person != due { return false }

  shift = week.slots[lapse.shift].span
  card = week.people[lapse.person].account.card
  if lapse.kind is :missed and minutes_held(card.stretches, shift) * 4 >= shift.end - shift.start {
    return false
  }

  every minute in lapse.span.start..lapse.span.end {
    shift.has(minute)
      and not is_in_doubt(card, shift, week.settings.longest, minute)
      and (lapse.kind is :missed or depth(card.stretches, minute) == 0)
  }
}

pub fn find(matched: Matched, grace: Size) -> List<Lapse> {
  claim every lapse in result { is_fair(lapse, matched) }

  week = matched.week
  var found = List<Lapse>()
  for shift, slot in week.slots {
    invariant every lapse in found { is_fair(lapse, matched) }

    id = swaps.person_due(week, matched.traded_to, shift)
    if id == slot.owner and week.is_missed(shift) {
      prove every minute: Int { depth(slot.unknown, minute) == 0 }
      spec worked = week.people[id].account.card.stretches
      proof spans.totals_count_minutes(worked, worked, slot.span)
      found.push(Lapse { person: id, shift, kind: :missed, span: slot.span })
      continue
    }

    person = week.people[id]
    gaps = attendance.absences(slot.span, person.account.card.stretches, matched.unknown(shift))
    for span in gaps {
      invariant every lapse in found { is_fair(lapse, matched) }

      prove every minute in span.start..span.end { span.has(minute) and depth(gaps, minute) > 0 }
      kind = kind_of(span, slot.span)
      prove is_fair(Lapse { person: id, shift, kind, span }, matched)
      allowance = if kind is :away { max(longest_break, grace) } else { grace }
      if span.length() > allowance { found.push(Lapse { person: id, shift, kind, span }) }
    }
  }

  found
}

fn kind_of(absence: Span, shift: Span) -> Kind {
  if absence.start == shift.start { return :late }
  if absence.end == shift.end { :left_early } else { :away }
}

// Two shifts that the roster gives to one person at the same time.
pub data Clash { first: ShiftId, second: ShiftId }

pub fn double_bookings(matched: Matched) -> List<Clash> {
  slots = matched.week.slots
  var found = List<Clash>()
  for person in matched.week.people {
    for at, first in person.shifts {
      for second in person.shifts[at + 1..] {
        if slots[first].span.overlap(slots[second].span) > 0 { found.push(Clash { first, second }) }
      }
    }
  }

  found
}
