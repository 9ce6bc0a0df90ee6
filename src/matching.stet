// Matches stretches of work to shifts, from the surest matches to the least sure.
import ./account { ShiftId }
import ./attendance { is_in_doubt }
import ./corrections { Correction, corrected_roster }
import ./cover
import ./input { Punch, Shift }
import ./margins
import ./rereading
import ./settings { Settings }
import ./spans { Span, depth }
import ./swaps { Swap, TradedTo, are_sound, are_traded_by, is_in_swap }
import ./week { PersonId, Week, have_punches, in_slot_order, in_time_order }

pub type Matched {
  pub readonly week: Week,
  pub readonly swaps: List<Swap>,
  pub readonly traded_to: TradedTo,
}
  claim are_sound(@swaps, @week)
  claim are_traded_by(@traded_to, @swaps, @week.slots)

// Nobody's card differs from their own best reading, unless they had flags and are in a swap.
spec fn only_swappers_differ(week: Week, alone: Week, swaps: [Swap]) -> Bool {
  week.people.size == alone.people.size and every id, person in alone.people {
    week.people[id].account.card == person.account.card
      or (person.account.card.unpaired.size >= 2 and is_in_swap(id, swaps, week.slots))
  }
}

pub fn reconcile(
  roster: [Shift],
  punches: [Punch],
  settings: Settings,
  corrections: [Correction] = [],
) -> Matched {
  // What Week claims is then about these files, corrections and settings.
  claim have_punches(result.week.people, punches, corrections)
  claim result.week.has_shifts(in_slot_order(corrected_roster(in_time_order(roster), corrections)))
  claim result.week.settings == settings

  // Looking at two people together adds no flag, and only changes the flagged who now swap.
  claim result.week.is_rereading_of(Week(roster, punches, settings, corrections))
  claim only_swappers_differ(
    result.week,
    Week(roster, punches, settings, corrections),
    result.swaps,
  )

  claim every id, person in result.week.people {
    margins.are_as_earned(person.account, result.week, result.traded_to, id)
  }

  alone = Week(roster, punches, settings, corrections)
  var (week, found) = read_together(alone)
  traded_to = swaps.partners_by_shift(found, week)
  spec swapped = week

  // Someone who missed a shift may still have spilled into it from other work.
  credit_owners(edit week, week.shift_ids().filter(id => week.is_missed(id)))
  cover.credit(edit week, traded_to)
  margins.credit(edit week, traded_to)
  proof swaps.stay_sound(found, swapped, week)
  Matched { week, swaps: found, traded_to }
}

// Credits own shifts and swaps, with two people's punches read the other way round where that makes
// a swap. `alone` has each person's own best reading.
fn read_together(alone: Week) -> (Week, List<Swap>) {
  claim result.0.is_rereading_of(alone)
  claim are_sound(result.1, result.0)
  claim only_swappers_differ(result.0, alone, result.1)

  var pending = rereading.promising(alone)
  loop {
    invariant rereading.have_flags(pending, alone)

    tried = rereading.first_choices(pending)
    var week = alone.reread(rereading.flags_by_person(tried))
    credit_owners(edit week, week.shift_ids().filter(id => not week.is_missed(id)))
    found = swaps.credit(edit week)

    // A partner may have gone to somebody likelier.
    unused = rereading.unused(tried, found, week)
    if unused.is_empty() { return (week, found) }
    rereading.give_up(edit pending, unused)
  }
}

// Whether the shift is in a swap, and the partner's card leaves this minute of it unknown.
pub spec fn Matched.is_partner_in_doubt(self, shift: ShiftId, minute: Int) -> Bool {
  shift < @week.slots.size
    and @traded_to.get(shift) is some(partner)
    and partner < @week.people.size
    and is_in_doubt(
      @week.people[partner].account.card,
      @week.slots[shift].span,
      @week.settings.longest,
      minute,
    )
}

// The parts of the shift that are in doubt for its owner, or for their partner in a swap.
pub fn Matched.unknown(self, shift: ShiftId) -> List<Span> {
  require shift < @week.slots.size
  claim every minute: Int {
    if depth(@week.slots[shift].unknown, minute) > 0 or @is_partner_in_doubt(shift, minute) {
      depth(result, minute) > 0
    }
  }

  slot = @week.slots[shift]
  partner = @traded_to.get(shift) else return slot.unknown
  doubts = @week.people[partner].doubts
  slot.unknown + attendance.possibly_worked(doubts, slot.span, slot.span, @week.settings.longest)
}

pub type Basis = own | swap | cover

// Why this person's time is credited to this shift.
pub fn Matched.basis(self, person: PersonId, shift: ShiftId) -> Basis {
  if @week.slots[shift].owner == person { return :own }
  if @traded_to.get(shift) == person { :swap } else { :cover }
}

// If someone is booked twice at once, a shift that they took and came for gets the shared minutes.
// Otherwise the one that they kept to better does.
fn credit_owners(edit week: Week, ids: [ShiftId]) {
  claim week.follows(old week)

  for id in ids.sorted_by(id => minutes_away(week, id)) {
    for window in hours_to_credit(week, id) { week.credit(week.slots[id].owner, id, window) }
  }
}

// A rostered shift gives way to any that its owner took and came for.
fn hours_to_credit(week: Week, id: ShiftId) -> List<Span> {
  slot = week.slots[id]
  owner = week.people[slot.owner]

  // Somebody with no corrections took no shift. That's most people, and looking through their
  // shifts anyway would slow a large site by a few percent.
  if owner.corrections.is_empty() or slot.is_taken() { return [slot.span] }
  taken = owner.shifts.filter(
    other => week.slots[other].span.overlap(slot.span) > 0
      and week.slots[other].is_taken()
      and not week.is_missed(other)
  )
  spans.without([slot.span], taken.map(other => week.slots[other].span))
}

fn minutes_away(week: Week, id: ShiftId) -> Int {
  slot = week.slots[id]
  slot.span.length() - spans.total_within(week.people[slot.owner].account.card.stretches, slot.span)
}
