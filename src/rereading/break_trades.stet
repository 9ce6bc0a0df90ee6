// Two people trade across rostered breaks if they have several swaps with each other, each with a
// shift that's beside such a break. A few minutes then decide which days are misread, and whose, so
// one person's other reading is enough.
part of rereading

// How many swaps each two people have in which a shift is beside a rostered break.
type BreakSwaps = Map<(PersonId, PersonId), Int>

// One such swap isn't enough, since two forgotten exits can make it.
fn is_in_break_trade(swap: Swap, counts: BreakSwaps, week: Week) -> Bool {
  (counts.get(people_in(swap, week)) else 0) > 1
}

// Whether the person has a shift with any of these hours, or by this rereading could have worked
// one.
fn Rereading.could_trade_across(self, beside_breaks: Set<Span>, week: Week) -> Bool {
  week.people[@person].shifts.any(id => beside_breaks.has(week.slots[id].span))
    or beside_breaks.any(other => fills_most(@after.spare, other))
}

fn count_break_swaps(found: [Swap], week: Week) -> BreakSwaps {
  var counts = BreakSwaps()
  for swap in found {
    if is_beside_break(week, swap.first) or is_beside_break(week, swap.second) {
      counts.increment(people_in(swap, week))
    }
  }

  counts
}

fn hours_beside_breaks(week: Week) -> Set<Span> {
  Set.of(week.shift_ids().filter(id => is_beside_break(week, id)).map(id => week.slots[id].span))
}

// Whether the roster gives the shift's owner a break between it and another of their shifts.
fn is_beside_break(week: Week, id: ShiftId) -> Bool {
  Slot { owner, span, .. } = week.slots[id]
  week.people[owner].duties.any(
    duty => 0 < max(duty.start - span.end, span.start - duty.end) <= widest_rostered_break
  )
}

// The two people in a swap, in order.
fn people_in(swap: Swap, week: Week) -> (PersonId, PersonId) {
  (one, other) = (week.slots[swap.first].owner, week.slots[swap.second].owner)
  (min(one, other), max(one, other))
}
