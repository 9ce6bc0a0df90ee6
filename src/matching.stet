// Matches stretches of work to shifts, from the surest matches to the least sure.
import ./account { ShiftId }
import ./cover
import ./input { Punch, Shift }
import ./settings { Settings }
import ./spans
import ./swaps { Swap }
import ./week { PersonId, Week, have_punches, in_slot_order }

// `traded_to` has the person who took over each shift that's in a swap.
pub data Matched { week: Week, swaps: List<Swap>, traded_to: Map<ShiftId, PersonId> }

pub fn reconcile(roster: [Shift], punches: [Punch], settings: Settings) -> Matched {
  // What Week claims is then about these files and these settings.
  claim have_punches(result.week.people, punches)
  claim result.week.has_shifts(in_slot_order(roster))
  claim result.week.settings == settings

  var week = Week(roster, punches, settings)
  spec fresh = week
  credit_owners(edit week, week.shift_ids().filter(id => not week.is_missed(id)))

  found = swaps.find(week)
  var traded_to = Map<ShiftId, PersonId>()
  for swap in found {
    traded_to[swap.first] = week.slots[swap.second].owner
    traded_to[swap.second] = week.slots[swap.first].owner
  }

  for shift, person in traded_to {
    invariant week.follows(fresh)

    week.credit(person, shift, week.slots[shift].span)
  }

  // Someone who missed a shift may still have spilled into it from other work.
  credit_owners(edit week, week.shift_ids().filter(id => week.is_missed(id)))
  cover.credit(edit week)
  prove week.follows(fresh)
  Matched { week, swaps: found, traded_to }
}

pub type Basis = own | swap | cover

// Why this person's time is credited to this shift.
pub fn Matched.basis(self, person: PersonId, shift: ShiftId) -> Basis {
  if @week.slots[shift].owner == person { return :own }
  if @traded_to.get(shift) == person { :swap } else { :cover }
}

// If someone is booked twice at once, the shift that they kept to better gets the shared minutes.
fn credit_owners(edit week: Week, ids: [ShiftId]) {
  claim week.follows(old week)

  for id in ids.sorted_by(id => minutes_away(week, id)) {
    invariant week.follows(old week)

    week.credit(week.slots[id].owner, id, week.slots[id].span)
  }
}

fn minutes_away(week: Week, id: ShiftId) -> Int {
  slot = week.slots[id]
  slot.span.length() - spans.total_within(week.people[slot.owner].account.card.stretches, slot.span)
}
