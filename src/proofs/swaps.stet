// Why a swap is sound once it's credited, and stays so as more is credited.
part of swaps

// What `can_trade` tests of the other shift, by the minute.
spec fn has_room(week: Week, own: ShiftId, other: ShiftId) -> Bool {
  if own >= week.slots.size or other >= week.slots.size { return false }
  wanted = week.slots[other]
  spare = week.people[week.slots[own].owner].account.spare
  wanted.open == [wanted.span]
    and minutes_held(spare, wanted.span) * 2 > wanted.span.end - wanted.span.start
}

proof fn gets_most(before: Week, week: Week, own: ShiftId, other: ShiftId) {
  require week.follows(before) and has_room(before, own, other)
  require week.has_credited(before, before.slots[own].owner, other, before.slots[other].span)
  claim has_credit_for(week, own, other)

  partner = before.slots[own].owner
  span = before.slots[other].span
  prove minutes_held(before.people[partner].account.spare, span)
    <= minutes_credited(week.people[partner].account.credits, other, span)
}

proof fn more_credits(credits: [Credit], more: [Credit], shift: Int, span: Span) {
  require credits.is_prefix_of(more)
  claim minutes_credited(credits, shift, span) <= minutes_credited(more, shift, span)
}

proof fn keeps_credit(before: Week, week: Week, own: ShiftId, other: ShiftId) {
  require week.follows(before) and has_credit_for(before, own, other)
  claim has_credit_for(week, own, other)

  partner = before.slots[own].owner
  more_credits(
    before.people[partner].account.credits,
    week.people[partner].account.credits,
    other,
    before.slots[other].span,
  )
}

pub proof fn stay_sound(swaps: [Swap], before: Week, week: Week) {
  require week.follows(before) and are_sound(swaps, before)
  claim are_sound(swaps, week)

  prove every swap in swaps { is_sound(swap, week) } by {
    // Crediting changes no card, and takes no credit from either person.
    keeps_credit(before, week, swap.first, swap.second)
    keeps_credit(before, week, swap.second, swap.first)
  }
}

proof fn open_has_no_credit(week: Week, own: ShiftId, other: ShiftId) {
  require has_credit_for(week, own, other)
  claim week.slots[other].open != [week.slots[other].span]

  credits = week.people[week.slots[own].owner].account.credits
  prove every minute: Int {
    times_credited_to(credits, other, minute) <= times_filled(week.people, other, minute)
  }
}

proof fn is_not_open(swap: Swap, week: Week) {
  require is_sound(swap, week)
  claim every id, slot in week.slots { not swap.has(id) or slot.open != [slot.span] }

  open_has_no_credit(week, swap.first, swap.second)
  open_has_no_credit(week, swap.second, swap.first)
}
