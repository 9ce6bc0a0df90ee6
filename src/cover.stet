// Credits spare time to the open parts of other people's shifts.
//
// The clock doesn't say where anybody worked, so this goes by likelihood: the biggest offer is
// taken first, and a few stray minutes only count as a handover at the post where they began.
import ./account { ShiftId }
import ./attendance
import ./settings { longest_break }
import ./spans { Span }
import ./week { Person, PersonId, Week }

data Offer { person: PersonId, shift: ShiftId, weight: Int, is_handover: Bool }

pub fn credit(edit week: Week) {
  // Cover can lead to a handover of its own, so look again until nothing is left.
  loop {
    var offers = Heap.of(all_offers(week), is_stronger)
    if offers.is_empty() { return }
    while offers.pop(is_stronger) is some(offer) {
      // A stronger offer may have taken some of these minutes since.
      current = offer_of(week, offer.person, offer.shift) else continue
      if current != offer {
        offers.push(current, is_stronger)
        continue
      }

      for gap in coverable(week, offer.shift) { week.credit(offer.person, offer.shift, gap) }
    }
  }
}

fn is_stronger(a: Offer, b: Offer) -> Bool {
  (-a.weight, not a.is_handover, a.shift, a.person)
    < (-b.weight, not b.is_handover, b.shift, b.person)
}

// If the owner punched and then forgot to, they were probably there, and needed no cover.
fn coverable(week: Week, shift: ShiftId) -> List<Span> {
  slot = week.slots[shift]
  owner = week.people[slot.owner]
  spans.without(slot.open, attendance.probably_worked(owner.doubts, owner.duty_of(slot.span)))
}

data Gap { shift: ShiftId, span: Span }

fn all_offers(week: Week) -> List<Offer> {
  gaps = week.shift_ids()
    .flat_map(shift => coverable(week, shift).map(span => Gap { shift, span }))
    .sorted_by(gap => gap.span.start)
  longest = gaps.map(gap => gap.span.length()).max() else return []
  var offers = List<Offer>()
  for id, person in week.people {
    var shifts = Set<ShiftId>()
    for spare in person.account.spare {
      first = gaps.partition_point(gap => gap.span.start <= spare.start - longest)
      last = gaps.partition_point(gap => gap.span.start < spare.end)
      for gap in gaps[first..last] {
        if could_cover(week, person, spare, gap) { shifts.add(gap.shift) }
      }
    }

    for shift in shifts {
      offers.push(offer_of(week, id, shift) else panic("the person could cover one of its gaps"))
    }
  }

  offers
}

fn could_cover(week: Week, person: Person, spare: Span, gap: Gap) -> Bool {
  minutes = spare.overlap(gap.span)
  minutes > min(longest_break, week.slots[gap.shift].span.length() / 2)
    or (minutes > 0 and is_beside_post(week, person, spare, gap.shift))
}

// Whether this spare time runs straight on from, or into, the person's work at the shift's post.
fn is_beside_post(week: Week, person: Person, spare: Span, shift: ShiftId) -> Bool {
  person.account.credits.any(
    credit => (credit.span.end == spare.start or credit.span.start == spare.end)
      and week.slots[credit.shift].post == week.slots[shift].post
  )
}

fn offer_of(week: Week, id: PersonId, shift: ShiftId) -> Offer? {
  person = week.people[id]
  var minutes = 0, is_plausible = false, is_handover = false
  for span in coverable(week, shift) {
    for spare in person.account.spare {
      if spare.overlap(span) == 0 { continue }
      minutes += spare.overlap(span)
      if could_cover(week, person, spare, Gap { shift, span }) { is_plausible = true }
      if is_beside_post(week, person, spare, shift) { is_handover = true }
    }
  }

  if not is_plausible { return none }

  // People tend to cover posts that they know.
  knows_post =
    is_handover or person.shifts.any(own => week.slots[own].post == week.slots[shift].post)
  Offer { person: id, shift, weight: if knows_post { 2 * minutes } else { minutes }, is_handover }
}
