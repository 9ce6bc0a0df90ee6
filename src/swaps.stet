// Finds pairs of people who seem to have traded shifts.
import ./account { ShiftId }
import ./attendance { is_in_doubt }
import ./spans { Span, minutes_held }
import ./timecard { Timecard }
import ./week { PersonId, Week }

// The owner of each shift worked the other one.
pub data Swap { first: ShiftId, second: ShiftId }

// The owner of `own` was on the clock for more than half of somebody else's shift, `other`. They
// were on the clock for less than a quarter of their own, and none of it is in doubt.
spec fn traded(week: Week, own: ShiftId, other: ShiftId) -> Bool {
  own < week.slots.size
    and other < week.slots.size
    and week.slots[own].owner < week.people.size
    and week.slots[own].owner != week.slots[other].owner
    and worked_instead(
      week.people[week.slots[own].owner].account.card,
      week.slots[own].span,
      week.slots[other].span,
      week.settings.longest,
    )
}

spec fn worked_instead(card: Timecard, own: Span, other: Span, longest: Int) -> Bool {
  minutes_held(card.stretches, other) * 2 > other.end - other.start
    and minutes_held(card.stretches, own) * 4 < own.end - own.start
    and every minute: Int { not is_in_doubt(card, own, longest, minute) }
}

// Call this once people are credited for the shifts that they came for, so that nobody's own work
// passes for someone else's shift at the same hours. Returns the likeliest swaps first.
pub fn find(week: Week) -> List<Swap> {
  claim every swap in result {
    traded(week, swap.first, swap.second) and traded(week, swap.second, swap.first)
  }

  var chosen = List<Swap>()
  var is_swapped = List.filled(week.slots.size, false)
  var spare = week.people.map(person => person.account.spare)
  for swap in candidates(week).sorted_by(swap => unlikeliness(week, swap)) {
    first = week.slots[swap.first]
    second = week.slots[swap.second]

    // A shift is only traded once, and the same work can't stand for two trades.
    if is_swapped[swap.first] or is_swapped[swap.second] { continue }
    if not fills_most(spare[first.owner], second.span) { continue }
    if not fills_most(spare[second.owner], first.span) { continue }

    is_swapped[swap.first] = true
    is_swapped[swap.second] = true
    spare[first.owner] = spans.outside(spare[first.owner], second.span)
    spare[second.owner] = spans.outside(spare[second.owner], first.span)
    chosen.push(swap)
  }

  chosen
}

fn fills_most(work: [Span], shift: Span) -> Bool {
  spans.total_within(work, shift) * 2 > shift.length()
}

fn candidates(week: Week) -> List<Swap> {
  claim every swap in result {
    traded(week, swap.first, swap.second) and traded(week, swap.second, swap.first)
  }

  missed = week.shift_ids().filter(id => week.is_missed(id))
  var found = List<Swap>()
  for at, first in missed {
    for second in missed[at + 1..] {
      if took_over(week, first, second) and took_over(week, second, first) {
        found.push(Swap { first, second })
      }
    }
  }

  found
}

// Whether the owner of one shift has spare time for most of somebody else's.
fn took_over(week: Week, own: ShiftId, other: ShiftId) -> Bool {
  claim if result and week.is_missed(own) { traded(week, own, other) }

  slot = week.slots[own]
  wanted = week.slots[other]
  worked = week.people[slot.owner].account
  proof spans.totals_count_minutes(worked.spare, worked.card.stretches, slot.span)
  proof spans.totals_count_minutes(worked.spare, worked.card.stretches, wanted.span)
  slot.owner != wanted.owner and fills_most(worked.spare, wanted.span)
}

// The clock doesn't say where anybody worked. So a trade within one post is the likeliest, then the
// one that fits the punches best, and then the one whose shifts are closest in time.
fn unlikeliness(week: Week, swap: Swap) -> (Bool, Int, Int) {
  first = week.slots[swap.first]
  second = week.slots[swap.second]
  unworked =
    minutes_left(week, first.owner, second.span) + minutes_left(week, second.owner, first.span)
  (first.post != second.post, unworked, second.span.start - first.span.start)
}

fn minutes_left(week: Week, person: PersonId, shift: Span) -> Int {
  shift.length() - spans.total_within(week.people[person].account.spare, shift)
}
