// Looks at two people's punches together.
//
// Somebody who trades several days for nights seems to have kept to their own shifts, with a lone
// punch at each end. Their punches alone look just like an export that's cut in mid-shift. So the
// other reading is only believed if it brings about a swap in a mutual trade, or in a trade across
// rostered breaks. Each kind has a part, with a test for before the swaps are known and one for
// after.
part rereading/mutual_trades, rereading/break_trades

import ./account { ShiftId }
import ./attendance
import ./pairing { Expected }
import ./settings { Settings, widest_rostered_break }
import ./spans { Span }
import ./swaps { Swap, fills_most, is_in_swap }
import ./timecard { Timecard }
import ./week { Person, PersonId, Slot, Week }

// What one reading of somebody's punches leaves them to trade: the shifts that they missed, and
// their work outside the shifts that they came for.
data Tradable { missed: List<ShiftId>, spare: List<Span> }

fn tradable(week: Week, person: Person, card: Timecard) -> Tradable {
  doubts = attendance.doubts(card)
  var missed = List<ShiftId>(), spare = copy card.stretches
  for id in person.shifts {
    shift = week.slots[id].span
    unknown =
      attendance.possibly_worked(doubts, shift, person.duty_of(shift), week.settings.longest)
    if attendance.is_missed(shift, card.stretches, unknown) {
      missed.push(id)
    } else {
      spare = spans.outside(spare, shift)
    }
  }

  Tradable { missed, spare }
}

// One person's punches paired the other way round, from one of their flags to the next. `flag` is
// the position of the first among their unpaired punches.
pub data Rereading { person: PersonId, flag: Size, before: Tradable, after: Tradable }

// Whether one of the person's shifts is only missed by this rereading.
fn Rereading.frees(self, own: ShiftId) -> Bool {
  @after.missed.has(own) and not @before.missed.has(own)
}

// Whether it takes this rereading for the person to trade their shift for these hours.
fn Rereading.brings_about(self, own: ShiftId, other: Span) -> Bool {
  @frees(own) or (fills_most(@after.spare, other) and not fills_most(@before.spare, other))
}

fn Rereading.key(self) -> (PersonId, Int) { (@person, @flag) }

// The key of the rereading that starts at the flag where this one ends.
fn Rereading.next_key(self) -> (PersonId, Int) { (@person, @flag + 1) }

pub spec fn have_flags(rereadings: [Rereading], week: Week) -> Bool {
  every each in rereadings {
    each.person < week.people.size and week.people[each.person].account.card.unpaired.size >= 2
  }
}

// Pairing a person alone favors their own shifts. So if only the other reading has a stretch there,
// it's a break or the rest of a shift with a forgotten punch, and the flags have to stay.
fn could_be_traded(stretch: Span, expected: Expected, settings: Settings) -> Bool {
  pairing.is_believable(stretch, expected, settings) and not fills_most(expected.duties, stretch)
}

// The rereadings whose stretches could all be traded work, in order of person and flag.
fn believable(week: Week) -> List<Rereading> {
  claim have_flags(result, week)

  long_shifts = pairing.long_shifts(week.slots.map(slot => slot.span), week.settings)
  var found = List<Rereading>()
  for id, person in week.people {
    card = person.account.card
    shifts = person.shifts.map(shift => week.slots[shift].span)
    expected = Expected { shifts, duties: person.duties, long_shifts }
    for flag in 0..card.unpaired.size - 1 {
      other = card.reread([flag, flag + 1]) else continue
      (from, to) = (card.unpaired[flag].time, card.unpaired[flag + 1].time)
      changed = other.stretches.filter(stretch => from <= stretch.start and stretch.end <= to)
      if changed.all(stretch => could_be_traded(stretch, expected, week.settings)) {
        before = tradable(week, person, card)
        found.push(Rereading { person: id, flag, before, after: tradable(week, person, other) })
      }
    }
  }

  found
}

// The rereadings that are worth trying, since they could be part of either kind of trade.
pub fn promising(week: Week) -> List<Rereading> {
  claim have_flags(result, week)

  found = believable(week)
  offered = offered_trades(found, week)
  beside_breaks = hours_beside_breaks(week)
  found.filter(
    each => each.could_be_mutual(offered, week) or each.could_trade_across(beside_breaks, week)
  )
}

// A flag can only be paired once, so of two rereadings that share one, the later has to wait.
pub fn first_choices(pending: [Rereading]) -> List<Rereading> {
  claim every each in result { pending.has(each) }

  var chosen = List<Rereading>()
  for each in pending {
    if chosen.last() is some(last) and last.next_key() == each.key() { continue }
    chosen.push(each)
  }

  chosen
}

// For each person, the positions of the flags that these rereadings pair.
pub fn flags_by_person(rereadings: [Rereading]) -> Map<PersonId, List<Size>> {
  claim every id, _ in result { rereadings.any(each => each.person == id) }

  var flags = Map<PersonId, List<Size>>()
  for each in rereadings {
    flags.get_or_insert(each.person, []).extend([each.flag, each.flag + 1])
  }

  flags
}

// Whether the partner forgot a punch within the traded days: they still have a flag by a shift that
// the rereading frees, and not by an untraded one of their own.
fn Rereading.is_muddied_by(self, partner: Person, week: Week) -> Bool {
  partner.doubts.any(
    doubt => @after.missed.any(id => @frees(id) and doubt.is_near(week.slots[id].span))
      and partner.shifts.all(
        id => not doubt.is_near(week.slots[id].span)
          or fills_most(@after.spare, week.slots[id].span)
      )
  )
}

// The rereadings that let the owner of `own` trade it for `other`, if the trade is clear.
fn causes(
  tried: Map<PersonId, List<Rereading>>,
  week: Week,
  own: ShiftId,
  other: ShiftId,
) -> List<Rereading> {
  wanted = week.slots[other]
  (tried.get(week.slots[own].owner) else return []).filter(
    each => each.brings_about(own, wanted.span)
      and not each.is_muddied_by(week.people[wanted.owner], week)
  )
}

// The rereadings that brought about no swap in either kind of trade.
pub fn unused(tried: [Rereading], found: [Swap], week: Week) -> List<Rereading> {
  claim if result.is_empty() {
    every each in tried { is_in_swap(each.person, found, week.slots) }
  }

  by_person = tried.group_by(each => each.person)
  break_swaps = count_break_swaps(found, week)
  var used = Set<(PersonId, Int)>()
  for swap in found {
    invariant every key in used { is_in_swap(key.0, found, week.slots) }

    firsts = causes(by_person, week, swap.first, swap.second)
    seconds = causes(by_person, week, swap.second, swap.first)
    if is_mutual(firsts, seconds) or is_in_break_trade(swap, break_swaps, week) {
      for each in firsts + seconds { used.add(each.key()) }
    }
  }

  tried.filter(each => not used.has(each.key()))
}

// Gives up on rereadings that went unused. If any of them kept another waiting, only those go for
// now, since the rest may have a partner among the ones that waited.
pub fn give_up(edit pending: List<Rereading>, failed: [Rereading]) {
  claim every each in pending { (old pending).has(each) }

  keys = Set.of(pending.map(each => each.key()))
  in_the_way = failed.filter(each => keys.has(each.next_key()))
  dropped =
    Set.of((if in_the_way.is_empty() { failed } else { in_the_way }).map(each => each.key()))
  pending.retain(each => not dropped.has(each.key()))
}
