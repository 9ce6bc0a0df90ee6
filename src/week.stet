// The roster and everybody's timecards side by side, and the one way to credit time to a shift.
import ./account { Account, ShiftId }
import ./attendance { Doubt, are_doubts_of, marks_doubt }
import ./input { Punch, Shift }
import ./pairing { Expected }
import ./settings { Settings }
import ./spans { Minute, Span }

// A position in the week's list of people.
pub type PersonId = Size

pub data Person {
  badge: Text,
  name: Text,  // empty if the roster gives none
  shifts: List<ShiftId>,
  duties: List<Span>,  // their shifts, with back-to-back ones joined
  account: Account,
  doubts: List<Doubt>,
}

// One shift on the roster.
pub data Slot {
  owner: PersonId,
  post: Text,
  span: Span,
  open: List<Span>,     // the parts that nobody is credited for yet
  unknown: List<Span>,  // the parts that a missing punch of the owner's leaves in doubt
}

// People are in order of their badges, and slots in order of their starts, so that the order of the
// rows in the files decides nothing.
pub type Week {
  pub readonly people: List<Person>,
  pub readonly slots: List<Slot>,
  pub readonly settings: Settings,
}
  claim every person in @people { are_doubts_of(person.doubts, person.account.card) }

  // What a shift has as unknown is what its owner's card leaves in doubt.
  claim every slot in @slots {
    slot.owner < @people.size
      and marks_doubt(slot.unknown, @people[slot.owner].account.card, slot.span, @settings.longest)
  }

// Pairs everybody's punches. Nothing is credited yet.
pub fn Week.new(roster: [Shift], punches: [Punch], settings: Settings) -> Week {
  shifts =
    roster.sorted_by(shift => (shift.span.start, shift.span.end, shift.post[..], shift.badge[..]))
  var rows = Map<Text, Rows>()
  for id, shift in shifts { rows.get_or_insert(shift.badge, Rows {}).shifts.push(id) }
  for punch in punches {
    rows.get_or_insert(punch.badge, Rows {}).punches.push(punch.time)
  }

  long_shifts =
    Set.of(shifts.map(shift => shift.span).filter(span => pairing.is_long_shift(span))).keys()
  people = rows.keys()
    .sorted_by(badge => (badge.to_int() else Int.max_value(), badge[..]))
    .map(badge => new_person(badge, rows[badge], shifts, long_shifts, settings))
  ids = Map.of_pairs(List.filled_by(people.size, id => (people[id].badge, id)))
  slots = shifts.map(shift => new_slot(shift, ids[shift.badge], people[ids[shift.badge]], settings))
  Week { people, slots, settings }
}

// What the two files have for one badge.
data Rows { shifts: List<ShiftId> = [], punches: List<Minute> = [] }

fn new_person(
  badge: Str,
  rows: Rows,
  shifts: [Shift],
  long_shifts: [Span],
  settings: Settings,
) -> Person {
  claim are_doubts_of(result.doubts, result.account.card)

  own = rows.shifts.map(id => shifts[id].span)
  duties = spans.merged(own)
  card =
    pairing.pair(rows.punches.sorted(), Expected { shifts: own, duties, long_shifts }, settings)
  named = rows.shifts.first_where(id => not shifts[id].name.is_empty())
  Person {
    badge,
    name: if named is some(id) { shifts[id].name } else { "" },
    shifts: rows.shifts,
    duties,
    doubts: attendance.doubts(card),
    account: Account(card),
  }
}

fn new_slot(shift: Shift, owner: PersonId, person: Person, settings: Settings) -> Slot {
  claim result.owner == owner and result.post == shift.post and result.span == shift.span
  claim if are_doubts_of(person.doubts, person.account.card) {
    marks_doubt(result.unknown, person.account.card, shift.span, settings.longest)
  }

  duty = person.duty_of(shift.span)
  unknown = attendance.possibly_worked(person.doubts, shift.span, duty, settings.longest)
  Slot { owner, post: shift.post, span: shift.span, open: [shift.span], unknown }
}

// The run of back-to-back shifts that one of this person's shifts is in.
pub fn Person.duty_of(self, shift: Span) -> Span {
  @duties.first_where(duty => duty.start <= shift.start and shift.end <= duty.end)
    else panic("each shift is in a duty")
}

pub fn Week.shift_ids(self) -> List<ShiftId> { List.filled_by(@slots.size, id => ShiftId(id)) }

// Whether the shift's owner never came for it.
pub fn Week.is_missed(self, shift: ShiftId) -> Bool {
  slot = @slots[shift]
  attendance.is_missed(slot.span, @people[slot.owner].account.card.stretches, slot.unknown)
}

// Credits the person's spare minutes in the window to the shift, where it's still open.
pub fn Week.credit(edit self, person: PersonId, shift: ShiftId, window: Span) {
  edit slot = @slots[shift]
  var filled = List<Span>()
  for gap in spans.within(slot.open, window) {
    filled.append(@people[person].account.credit(shift, gap))
  }

  slot.open = spans.without(slot.open, filled)
}
