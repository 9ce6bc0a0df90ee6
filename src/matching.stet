// Matches stretches of work to shifts, from the surest matches to the least sure.
import ./account { ShiftId }
import ./input { Punch, Shift }
import ./settings { Settings }
import ./spans
import ./week { Slot, Week }

pub data Matched { week: Week }

pub fn reconcile(roster: [Shift], punches: [Punch], settings: Settings) -> Matched {
  var week = Week(roster, punches, settings)
  credit_owners(edit week, slot => not slot.is_missed)
  credit_owners(edit week, slot => slot.is_missed)
  Matched { week }
}

// If someone is booked twice at once, the shift that they kept to better gets the shared minutes.
fn credit_owners(edit week: Week, is_wanted: fn(Slot) -> Bool) {
  ids = List.filled_by(week.slots.size, id => ShiftId(id)).filter(id => is_wanted(week.slots[id]))
  for id in ids.sorted_by(id => minutes_away(week, id)) {
    week.credit(week.slots[id].owner, id, week.slots[id].span)
  }
}

fn minutes_away(week: Week, id: ShiftId) -> Int {
  slot = week.slots[id]
  slot.span.length() - spans.total_within(week.people[slot.owner].account.card.stretches, slot.span)
}
