// Finds pairs of people who seem to have traded shifts, and credits each with the other's.
part proofs/swaps

import ./account { Credit, ShiftId, times_credited_to }
import ./attendance { is_in_doubt }
import ./swap_offers { Proposals, Reach }
import ./spans { Span, depth, minutes_held }
import ./timecard { Timecard }
import ./week { PersonId, Slot, Week, times_filled }

// The owner of each shift worked the other one.
pub data Swap { first: ShiftId, second: ShiftId }

// For each shift that's in a swap, the partner who worked it. The shift keeps its owner, unlike one
// that's taken by a `took`.
pub type TradedTo = Map<ShiftId, PersonId>

// The owner of `own` was on the clock for more than half of somebody else's shift, `other`. They
// were on the clock for less than a quarter of their own, no stretch lies mostly inside it, and
// their card leaves none of it in doubt. No correction has settled it.
spec fn traded(week: Week, own: ShiftId, other: ShiftId) -> Bool {
  own < week.slots.size
    and other < week.slots.size
    and week.slots[own].owner < week.people.size
    and week.slots[own].owner != week.slots[other].owner
    and week.slots[own].settled_by is none
    and worked_instead(
      week.people[week.slots[own].owner].account.card,
      week.slots[own].span,
      week.slots[other].span,
      week.settings.longest,
    )
}

spec fn worked_instead(card: Timecard, own: Span, other: Span, longest: Int) -> Bool {
  minutes_held(card.stretches, other) * 2 > other.end - other.start
    and minutes_held(card.stretches, own) * 4 < own.end - own.start
    and card.stretches.all(
      stretch => (min(stretch.end, own.end) - max(stretch.start, own.start)) * 2
        <= stretch.end - stretch.start
    )
    and every minute: Int { not is_in_doubt(card, own, longest, minute) }
}

// The owner of `own` is credited with more than half of the minutes of `other`.
spec fn has_credit_for(week: Week, own: ShiftId, other: ShiftId) -> Bool {
  own < week.slots.size
    and other < week.slots.size
    and minutes_credited(
      week.people[week.slots[own].owner].account.credits,
      other,
      week.slots[other].span,
    ) * 2 > week.slots[other].span.end - week.slots[other].span.start
}

spec fn minutes_credited(credits: [Credit], shift: Int, span: Span) -> Int {
  range_list(span.start, span.end).count(minute => times_credited_to(credits, shift, minute) > 0)
}

spec fn is_sound(swap: Swap, week: Week) -> Bool {
  opaque
  traded(week, swap.first, swap.second)
    and traded(week, swap.second, swap.first)
    and has_credit_for(week, swap.first, swap.second)
    and has_credit_for(week, swap.second, swap.first)
}

pub spec fn Swap.has(self, shift: Int) -> Bool { @first == shift or @second == shift }

pub spec fn is_in_swap(person: Int, swaps: [Swap], slots: [Slot]) -> Bool {
  any swap in swaps {
    (swap.first < slots.size and slots[swap.first].owner == person)
      or (swap.second < slots.size and slots[swap.second].owner == person)
  }
}

// Both people in each swap worked the other's shift, are credited for it and missed their own. No
// shift is in two swaps.
pub spec fn are_sound(swaps: [Swap], week: Week) -> Bool {
  every at, swap in swaps {
    is_sound(swap, week) and every earlier in swaps[..at] {
      not earlier.has(swap.first) and not earlier.has(swap.second)
    }
  }
}

// Credits the swaps, and returns them with the likeliest first. Call this once people are credited
// for the shifts that they came for, so that nobody's own work passes for someone else's shift at
// the same hours.
pub fn credit(edit week: Week) -> List<Swap> {
  claim week.follows(old week)
  claim are_sound(result, week)

  offered = swap_offers.all(week)
  var chosen = List<Swap>()

  // The clock doesn't say where anybody worked, so a trade within one post is the likeliest.
  for reach in [Reach.same_post, Reach.any_post] {
    invariant are_sound(chosen, week)

    var proposals = Proposals(week, offered, reach)
    while proposals.next(week) is some(swap) {
      if not can_trade(week, swap.first, swap.second)
          or not can_trade(week, swap.second, swap.first) {
        continue
      }

      spec before = week
      prove every earlier in chosen {
        not earlier.has(swap.first) and not earlier.has(swap.second)
      } by {
        is_not_open(earlier, week)
      }

      credit_both(edit week, swap)
      proof stay_sound(chosen, before, week)
      chosen.push(swap)
    }
  }

  chosen
}

// Whether the owner of `own` missed it, and still has spare time for most of somebody else's shift
// that's still all open. So a shift is only traded once, and the same work can't stand for two
// trades.
fn can_trade(week: Week, own: ShiftId, other: ShiftId) -> Bool {
  claim if result { traded(week, own, other) and has_room(week, own, other) }

  slot = week.slots[own]
  wanted = week.slots[other]
  worked = week.people[slot.owner].account
  proof spans.totals_count_minutes(worked.spare, worked.spare, wanted.span)
  proof spans.totals_count_minutes(worked.spare, worked.card.stretches, slot.span)
  proof spans.totals_count_minutes(worked.spare, worked.card.stretches, wanted.span)
  slot.owner != wanted.owner
    and slot.may_be_swapped()
    and week.is_missed(own)
    and wanted.open == [wanted.span]
    and fills_most(worked.spare, wanted.span)
}

fn credit_both(edit week: Week, swap: Swap) {
  proved require traded(week, swap.first, swap.second) and traded(week, swap.second, swap.first)
  proved require has_room(week, swap.first, swap.second) and has_room(week, swap.second, swap.first)
  claim week.follows(old week)
  claim is_sound(swap, week)

  week.credit(week.slots[swap.second].owner, swap.first, week.slots[swap.first].span)
  spec halfway = week

  // Each person's spare time fills most of the shift, and the second credit leaves the first alone.
  proof gets_most(old week, week, swap.second, swap.first)
  week.credit(week.slots[swap.first].owner, swap.second, week.slots[swap.second].span)
  proof gets_most(halfway, week, swap.first, swap.second)
  proof keeps_credit(halfway, week, swap.second, swap.first)
}

// Each shift in a swap went to the owner of the other one, and no other shift went to anybody.
pub spec fn are_traded_by(traded_to: TradedTo, swaps: [Swap], slots: [Slot]) -> Bool {
  (every shift, _ in traded_to { swaps.any(swap => swap.has(shift)) }) and every swap in swaps {
    swap.first < slots.size
      and swap.second < slots.size
      and traded_to.get(swap.first) == slots[swap.second].owner
      and traded_to.get(swap.second) == slots[swap.first].owner
  }
}

pub fn partners_by_shift(found: [Swap], week: Week) -> TradedTo {
  proved require are_sound(found, week)
  claim are_traded_by(result, found, week.slots)

  var traded_to = Map<ShiftId, PersonId>()
  for at, swap in found {
    invariant are_traded_by(traded_to, found[..at], week.slots)

    traded_to[swap.first] = week.slots[swap.second].owner
    traded_to[swap.second] = week.slots[swap.first].owner
  }

  traded_to
}

// After a swap, the partner is due at the shift in place of its owner.
pub fn person_due(week: Week, traded_to: TradedTo, shift: ShiftId) -> PersonId {
  traded_to.get(shift) else week.slots[shift].owner
}

pub fn fills_most(work: [Span], shift: Span) -> Bool {
  spans.total_within(work, shift) * 2 > shift.length()
}
