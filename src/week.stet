// The roster and everybody's timecards side by side, and the only ways to credit time to a shift.
import ./account { Account, Credit, ShiftId, times_credited_to }
import ./attendance { Doubt, are_doubts_of, marks_doubt }
import ./corrections {
  CorrectedShift, Correction, Settlement, are_among, corrected_punches, corrected_roster, marks_of,
  times_corrected,
}
import ./input { Punch, Shift }
import ./pairing { Expected, taps_are_repeats }
import ./settings { Settings }
import ./spans { Minute, Span, depth }

// A position in the week's list of people.
pub type PersonId = Size

pub data Person {
  badge: Text,
  name: Text,  // empty if the roster gives none
  shifts: List<ShiftId>,
  duties: List<Span>,   // their shifts, with back-to-back ones joined
  clock: List<Minute>,  // their punches in the clock's file, before any correction
  corrections: List<Correction>,
  account: Account,
  doubts: List<Doubt>,
}

// One shift on the roster.
pub data Slot {
  owner: PersonId,
  post: Text,
  span: Span,
  open: List<Span>,     // the parts that nobody is credited for yet
  unknown: List<Span>,  // the parts that a missing punch of the owner's leaves in doubt
  settled_by: Settlement?,
}

// The supervisor has had the last word on a settled shift.
pub fn Slot.may_be_swapped(self) -> Bool { @settled_by is none }

// Whether the shift is its owner's by a `took`.
pub fn Slot.is_taken(self) -> Bool { @settled_by is some(settlement) and settlement.is_took }

// People are in order of their badges, and slots in order of their starts, so that the order of the
// rows in the files decides nothing.
pub type Week {
  pub readonly people: List<Person>,
  pub readonly slots: List<Slot>,
  pub readonly settings: Settings,
}
  claim every person in @people { taps_are_repeats(person.account.card, @settings.double_tap) }
  claim every person in @people { are_doubts_of(person.doubts, person.account.card) }

  // What a shift has as unknown is what its owner's card leaves in doubt.
  claim every slot in @slots {
    slot.owner < @people.size
      and marks_doubt(slot.unknown, @people[slot.owner].account.card, slot.span, @settings.longest)
  }

  // Time is only credited to a shift that's on the roster, and within its hours.
  claim every person in @people {
    every credit in person.account.credits {
      credit.shift < @slots.size
        and @slots[credit.shift].span.start <= credit.span.start
        and credit.span.end <= @slots[credit.shift].span.end
    }
  }

  // Each minute of a shift is either open or filled by one person.
  claim every id, slot in @slots {
    every minute: Int {
      times_filled(@people, id, minute) + depth(slot.open, minute) == Int(slot.span.has(minute))
    }
  }

// How many credits for the shift hold this minute, among all the people.
pub spec fn times_filled(people: [Person], shift: Int, minute: Int) -> Int {
  people.sum(person => times_credited_to(person.account.credits, shift, minute))
}

// Each badge that punched is one person, whose card has exactly that badge's punches as they're
// corrected, and is bound by each of that badge's ins and outs.
pub spec fn have_punches(people: [Person], punches: [Punch], corrections: [Correction]) -> Bool {
  if any punch in punches { not people.any(person => person.badge == punch.badge) } { return false }
  every id, person in people {
    people[..id].all(other => other.badge != person.badge)
      and are_among(corrections_of(corrections, person.badge), person.account.card.marks)
      and every time: Int {
        person.account.card.shows(time) == times_corrected(
          times_punched(punches, person.badge, time),
          corrections_of(corrections, person.badge),
          time,
        )
      }
  }
}

spec fn corrections_of(corrections: [Correction], badge: Str) -> [Correction] {
  corrections.filter(each => each.badge == badge)
}

spec fn times_punched(punches: [Punch], badge: Str, time: Int) -> Int {
  punches.count(punch => punch.badge == badge and punch.time == time)
}

// The roster's rows in an order that doesn't depend on the file's.
pub fn in_time_order(roster: [Shift]) -> List<Shift> {
  claim is_permutation(result, roster)

  roster.sorted_by(shift => order_of(shift.span, shift.post, shift.badge))
}

// A `took` changes a shift's badge, and so can change its place in that order.
pub fn in_slot_order(shifts: [CorrectedShift]) -> List<CorrectedShift> {
  claim is_permutation(result, shifts)

  shifts.sorted_by(shift => order_of(shift.span, shift.post, shift.badge))
}

fn order_of(span: Span, post: Str, badge: Str) -> (Minute, Minute, Str, Str) {
  (span.start, span.end, post, badge)
}

// There's one slot for each of the shifts, with its person, post, hours and correction.
pub spec fn Week.has_shifts(self, shifts: [CorrectedShift]) -> Bool {
  @slots.size == shifts.size and every id, slot in @slots {
    @people[slot.owner].badge == shifts[id].badge
      and slot.post == shifts[id].post
      and slot.span == shifts[id].span
      and slot.settled_by == shifts[id].settled_by
  }
}

// Pairs everybody's punches. Nothing is credited yet.
pub fn Week.new(
  roster: [Shift],
  punches: [Punch],
  settings: Settings,
  corrections: [Correction] = [],
) -> Week {
  claim have_punches(result.people, punches, corrections)
  claim result.has_shifts(in_slot_order(corrected_roster(in_time_order(roster), corrections)))
  claim result.settings == settings
  claim every slot in result.slots { slot.open == [slot.span] }

  listed = in_time_order(roster)
  shifts = in_slot_order(corrected_roster(listed, corrections))
  people = new_people(listed, shifts, punches, corrections, settings)
  ids = ids_by_badge(people)
  slots = shifts.map(
    shift => new_slot(
      shift.post,
      shift.span,
      shift.settled_by,
      ids[shift.badge],
      people[ids[shift.badge]],
      settings,
    )
  )
  Week { people, slots, settings }
}

pub fn ids_by_badge(people: [Person]) -> Map<Text, PersonId> {
  claim every badge, id in result { id < people.size and people[id].badge == badge }

  Map.of_pairs(List.filled_by(people.size, id => (people[id].badge, PersonId(id))))
}

// `listed` is the roster as its file has it, and `shifts` as it's corrected.
fn new_people(
  listed: [Shift],
  shifts: [CorrectedShift],
  punches: [Punch],
  corrections: [Correction],
  settings: Settings,
) -> List<Person> {
  claim have_punches(result, punches, corrections)
  claim every person in result {
    person.account.credits.is_empty()
      and taps_are_repeats(person.account.card, settings.double_tap)
      and are_doubts_of(person.doubts, person.account.card)
  }

  rows = rows_by_badge(listed, shifts, punches)
  corrected = corrections.group_by(correction => correction.badge)
  long_shifts = pairing.long_shifts(shifts.map(shift => shift.span), settings)
  badges = rows.keys().sorted_by(badge => (badge.to_int() else Int.max_value(), badge[..]))
  prove every punch in punches { badges.has(punch.badge) }
  prove every id, badge in badges {
    every other in 0..id { badges[other] != badge }
  }

  prove every badge in badges {
    (corrected.get(badge) else []) == corrections_of(corrections, badge)
  }

  badges.map(
    badge => new_person(
      badge,
      rows[badge],
      corrected.get(badge) else [],
      shifts,
      long_shifts,
      settings,
    )
  )
}

// What the two files have for one badge.
data Rows { name: Text = "", shifts: List<ShiftId> = [], punches: List<Minute> = [] }

fn rows_by_badge(listed: [Shift], shifts: [CorrectedShift], punches: [Punch]) -> Map<Text, Rows> {
  claim every punch in punches { result.has(punch.badge) }
  claim every badge, found in result {
    every time: Int {
      found.punches.count(each => each == time) == times_punched(punches, badge, time)
    }
  }

  var rows = Map<Text, Rows>()

  // Somebody whose shifts were all taken still has their name and their totals.
  for shift in listed {
    invariant every _, found in rows { found.punches.is_empty() }

    edit found = rows.get_or_insert(shift.badge, Rows {})
    if found.name.is_empty() { found.name = shift.name }
  }

  for id, shift in shifts {
    invariant every _, found in rows { found.punches.is_empty() }

    rows.get_or_insert(shift.badge, Rows {}).shifts.push(id)
  }

  for at, punch in punches {
    invariant every done in punches[..at] { rows.has(done.badge) }
    invariant every badge, found in rows {
      every time: Int {
        found.punches.count(each => each == time) == times_punched(punches[..at], badge, time)
      }
    }

    rows.get_or_insert(punch.badge, Rows {}).punches.push(punch.time)
  }

  rows
}

fn new_person(
  badge: Str,
  rows: Rows,
  corrections: [Correction],
  shifts: [CorrectedShift],
  long_shifts: [Span],
  settings: Settings,
) -> Person {
  claim are_doubts_of(result.doubts, result.account.card)
  claim result.badge == badge and result.account.credits.is_empty()
  claim taps_are_repeats(result.account.card, settings.double_tap)
  claim are_among(corrections, result.account.card.marks)
  claim every time: Int {
    result.account.card.shows(time)
      == times_corrected(rows.punches.count(punch => punch == time), corrections, time)
  }

  own = rows.shifts.map(id => shifts[id].span)
  duties = spans.merged(own)
  punches = corrected_punches(rows.punches, corrections)
  expected = Expected { shifts: own, duties, long_shifts }
  card = pairing.pair(punches, expected, settings, marks_of(corrections))
  Person {
    badge,
    name: rows.name,
    shifts: rows.shifts,
    duties,
    clock: rows.punches,
    corrections,
    doubts: attendance.doubts(card),
    account: Account(card),
  }
}

fn new_slot(
  post: Str,
  span: Span,
  settled_by: Settlement?,
  owner: PersonId,
  person: Person,
  settings: Settings,
) -> Slot {
  claim result.owner == owner and result.post == post and result.span == span
  claim result.open == [span] and result.settled_by == settled_by
  claim if are_doubts_of(person.doubts, person.account.card) {
    marks_doubt(result.unknown, person.account.card, span, settings.longest)
  }

  duty = person.duty_of(span)
  unknown = attendance.possibly_worked(person.doubts, span, duty, settings.longest)
  Slot { owner, post, span, open: [span], unknown, settled_by }
}

// The same people and shifts as the other week, and each card has the same punches and no new flag.
pub spec fn Week.is_rereading_of(self, other: Week) -> Bool {
  if @settings != other.settings { return false }
  if @people.size != other.people.size or @slots.size != other.slots.size { return false }
  (every id, slot in other.slots {
    @slots[id].owner == slot.owner
      and @slots[id].post == slot.post
      and @slots[id].span == slot.span
      and @slots[id].settled_by == slot.settled_by
  })
    and every id, person in other.people {
      @people[id].badge == person.badge
        and @people[id].account.card.is_rereading_of(person.account.card)
    }
}

// The same week with nothing credited, and with these flags of each person's paired.
pub fn Week.reread(self, flags: Map<PersonId, List<Size>>) -> Week {
  claim result.is_rereading_of(self)
  claim every id, person in result.people {
    flags.has(id) or person.account.card == @people[id].account.card
  }

  people = List.filled_by(@people.size, id => @people[id].reread(flags.get(id) else []))
  slots = @slots.map(
    slot => new_slot(
      slot.post,
      slot.span,
      slot.settled_by,
      slot.owner,
      people[slot.owner],
      @settings,
    )
  )
  Week { people, slots, settings: @settings }
}

fn Person.reread(self, flags: [Size]) -> Person {
  claim result.badge == @badge and result.account.credits.is_empty()
  claim result.account.card.is_rereading_of(@account.card)
  claim if flags.is_empty() { result.account.card == @account.card }
  claim are_doubts_of(result.doubts, result.account.card)

  card = if flags.is_empty() {
    @account.card
  } else {
    @account.card.reread(flags) else panic("only flags that pair up are chosen")
  }

  Person { ..self, doubts: attendance.doubts(card), account: Account(card) }
}

// The run of back-to-back shifts that one of this person's shifts is in.
pub fn Person.duty_of(self, shift: Span) -> Span {
  @duties.first_where(duty => duty.start <= shift.start and shift.end <= duty.end)
    else panic("each shift is in a duty")
}

pub fn Week.shift_ids(self) -> List<ShiftId> { List.filled_by(@slots.size, id => ShiftId(id)) }

// Whether the shift's owner never came for it.
pub fn Week.is_missed(self, shift: ShiftId) -> Bool {
  slot = @slots[shift]
  attendance.is_missed(slot.span, @people[slot.owner].account.card.stretches, slot.unknown)
}

// The same people, cards and shifts as before, and no credit has been taken back.
pub spec fn Week.follows(self, before: Week) -> Bool {
  if @settings != before.settings { return false }
  if @people.size != before.people.size or @slots.size != before.slots.size { return false }
  (every id, slot in before.slots {
    identical(@slots[id], Slot { ..slot, open: @slots[id].open })
  })
    and every id, person in before.people {
      @people[id].badge == person.badge
        and @people[id].account.card == person.account.card
        and person.account.credits.is_prefix_of(@people[id].account.credits)
    }
}

// The person is credited for each minute in the window that was both spare and open before.
pub spec fn Week.has_credited(
  self,
  before: Week,
  person: PersonId,
  shift: ShiftId,
  window: Span,
) -> Bool {
  if person >= min(@people.size, before.people.size) or shift >= before.slots.size { return false }
  every minute in window.start..window.end {
    if depth(before.people[person].account.spare, minute) > 0
        and depth(before.slots[shift].open, minute) > 0 {
      times_credited_to(@people[person].account.credits, shift, minute) > 0
    }
  }
}

// Credits the person's spare minutes in the window to the shift, where it's still open.
pub fn Week.credit(edit self, person: PersonId, shift: ShiftId, window: Span) {
  claim @follows(old self)
  claim @has_credited(old self, person, shift, window)
  claim every id, slot in @slots { id == shift or slot.open == (old @slots)[id].open }
  claim every id, other in @people {
    id == person or other.account.spare == (old @people)[id].account.spare
  }

  spec before = @people
  edit slot = @slots[shift]
  filled = @people[person].account.credit_each(shift, spans.within(slot.open, window))
  prove every span in filled { slot.span.start <= span.start and span.end <= slot.span.end } by {
    prove span.has(span.start) and depth(filled, span.start) > 0
    prove span.has(span.end - 1) and depth(filled, span.end - 1) > 0
  }

  slot.open = spans.without(slot.open, filled)

  // The minutes that are no longer open are just those that this person has filled.
  prove every id: Int {
    every minute: Int {
      times_filled(@people, id, minute)
        == times_filled(before, id, minute) + (if id == shift { depth(filled, minute) } else { 0 })
    }
  }

  prove every minute: Int { times_filled(before, shift, minute) >= 0 }
}

// Credits the person's spare minutes in the ends as margins, which leaves every shift as open as it
// was.
pub fn Week.credit_margins(edit self, person: PersonId, ends: [Credit]) {
  claim @follows(old self) and @slots == old @slots
  claim @people[person].account.credits == (old @people)[person].account.credits
  claim @people[person].account.has_margins_for((old @people)[person].account, ends)
  claim every id, other in @people { id == person or other == (old @people)[id] }

  @people[person].account.credit_margins(ends)
}
