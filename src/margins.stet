// Counts a few minutes either side of a shift as part of it.
import ./account { Account, Credit, ShiftId, times_credited, times_credited_to }
import ./spans { Span, depth }
import ./swaps { TradedTo }
import ./week { PersonId, Week }

// The minute is in the stretch and before the shift's hours. The stretch starts at most the margin
// before them, and both it and the credit hold their first minute. Or it's after them in the same
// way.
spec fn is_in_margin(stretch: Span, credited: Span, hours: Span, margin: Int, minute: Int) -> Bool {
  if not stretch.has(minute) or hours.has(minute) { return false }
  if minute < hours.start {
    hours.start - stretch.start <= margin and stretch.has(hours.start) and credited.has(hours.start)
  } else {
    stretch.end - hours.end <= margin and stretch.has(hours.end - 1) and credited.has(hours.end - 1)
  }
}

// By one of these credits, the minute is in the margin of a shift that's the person's own, or that
// they got in a swap.
spec fn earns(
  credits: [Credit],
  week: Week,
  traded_to: TradedTo,
  id: PersonId,
  shift: ShiftId,
  minute: Int,
) -> Bool {
  if id >= week.people.size or shift >= week.slots.size { return false }
  slot = week.slots[shift]
  (slot.owner == id or traded_to.get(shift) == id) and any credited in credits {
    credited.shift == shift and any stretch in week.people[id].account.card.stretches {
      is_in_margin(stretch, credited.span, slot.span, week.settings.margin, minute)
    }
  }
}

// The account's margins only have minutes that the person earned, and none of those is still spare.
pub spec fn are_as_earned(account: Account, week: Week, traded_to: TradedTo, id: PersonId) -> Bool {
  every shift: ShiftId {
    every minute: Int {
      if earns(account.credits, week, traded_to, id, shift, minute) {
        depth(account.spare, minute) == 0
      } else {
        times_credited_to(account.margins, shift, minute) == 0
      }
    }
  }
}

// Call this last, so that it only gets time that would be unscheduled.
pub fn credit(edit week: Week, traded_to: TradedTo) {
  require week.people.all(person => person.account.margins.is_empty())
  claim every id, person in week.people { are_as_earned(person.account, week, traded_to, id) }

  // Flags, lapses, swaps, cover and empty posts are found from what this leaves alone.
  claim week.follows(old week) and week.slots == (old week).slots
  claim every id, person in week.people {
    person.account.credits == (old week).people[id].account.credits
  }

  if week.settings.margin == 0 { return }
  for id in 0..week.people.size {
    invariant week.follows(old week) and week.slots == (old week).slots
    invariant every other, person in week.people {
      before = (old week).people[other].account
      person.account.credits == before.credits
        and if other < id {
          are_as_earned(person.account, old week, traded_to, other)
        } else {
          person.account.margins.is_empty()
        }
    }

    // Time in two margins goes to the shift that's closer to its end of the stretch.
    ends = short_ends(week, traded_to, id).sorted_by(end => (end.span.length(), end.shift))
    prove every shift: ShiftId {
      every minute: Int {
        if earns((old week).people[id].account.credits, old week, traded_to, id, shift, minute) {
          0 < times_credited_to(ends, shift, minute) <= times_credited(ends, minute)
        }
      }
    }

    week.credit_margins(id, ends)
  }
}

// The ends of the person's stretches that are within the margin of a shift that they didn't just
// cover.
fn short_ends(week: Week, traded_to: TradedTo, id: PersonId) -> List<Credit> {
  claim every shift: ShiftId {
    every minute: Int {
      (times_credited_to(result, shift, minute) > 0)
        == earns(week.people[id].account.credits, week, traded_to, id, shift, minute)
    }
  }

  account = week.people[id].account
  var ends = List<Credit>()
  for at, credited in account.credits {
    invariant every shift: ShiftId {
      every minute: Int {
        (times_credited_to(ends, shift, minute) > 0)
          == earns(account.credits[..at], week, traded_to, id, shift, minute)
      }
    }

    slot = week.slots[credited.shift]
    if slot.owner == id or traded_to.get(credited.shift) == id {
      ends.append(ends_beside(credited, slot.span, account.card.stretches, week.settings.margin))
    }
  }

  ends
}

// `hours` are those of the credit's shift.
fn ends_beside(credited: Credit, hours: Span, stretches: [Span], margin: Size) -> List<Credit> {
  proved require hours.start <= credited.span.start and credited.span.end <= hours.end
  claim every shift: Int {
    every minute: Int {
      (times_credited_to(result, shift, minute) > 0)
        == (shift == credited.shift and any stretch in stretches {
          is_in_margin(stretch, credited.span, hours, margin, minute)
        })
    }
  }

  var ends = List<Credit>()
  for at, stretch in stretches {
    invariant every shift: Int {
      every minute: Int {
        (times_credited_to(ends, shift, minute) > 0)
          == (shift == credited.shift and any done in stretches[..at] {
            is_in_margin(done, credited.span, hours, margin, minute)
          })
      }
    }

    (early, late) = (hours.start - stretch.start, stretch.end - hours.end)
    if credited.span.start == hours.start and 0 < early <= margin and hours.start < stretch.end {
      ends.push(Credit { ..credited, span: Span { start: stretch.start, end: hours.start } })
    }

    if credited.span.end == hours.end and 0 < late <= margin and stretch.start < hours.end {
      ends.push(Credit { ..credited, span: Span { start: hours.end, end: stretch.end } })
    }
  }

  ends
}
