// Credits spare time to the open parts of other people's shifts.
//
// The clock doesn't say where anybody worked, so this goes by likelihood: the biggest offer is
// taken first, and a few stray minutes only count as a handover at the post where they began.
import ./account { ShiftId }
import ./attendance
import ./settings { longest_break }
import ./spans { Span }
import ./week { Person, PersonId, Slot, Week }

data Offer { person: PersonId, shift: ShiftId, weight: Int, is_handover: Bool }

// The person who took over each shift that's in a swap.
pub type Takers = Map<ShiftId, PersonId>

pub fn credit(edit week: Week, takers: Takers) {
  claim week.follows(old week)

  // Cover can lead to a handover of its own, so look again until nothing is left.
  loop {
    var offers = Heap.of(all_offers(week, takers), is_stronger)
    if offers.is_empty() { return }
    while offers.pop(is_stronger) is some(offer) {
      // A stronger offer may have taken some of these minutes since.
      current = offer_of(week, takers, offer.person, offer.shift) else continue
      if current != offer {
        offers.push(current, is_stronger)
        continue
      }

      for gap in coverable(week, takers, offer.shift) {
        week.credit(offer.person, offer.shift, gap)
      }
    }
  }
}

fn is_stronger(a: Offer, b: Offer) -> Bool {
  (-a.weight, not a.is_handover, a.shift, a.person)
    < (-b.weight, not b.is_handover, b.shift, b.person)
}

// If the person who was due punched and then forgot to, they were probably there, and needed no
// cover.
fn coverable(week: Week, takers: Takers, shift: ShiftId) -> List<Span> {
  slot = week.slots[shift]
  due = week.people[takers.get(shift) else slot.owner]
  duty = if takers.has(shift) { slot.span } else { due.duty_of(slot.span) }
  spans.without(slot.open, attendance.probably_worked(due.doubts, duty))
}

data Gap { shift: ShiftId, span: Span }

// Gaps in order of their starts, with the length of the longest.
data GapIndex { gaps: List<Gap> = [], longest: Int = 0 }

fn GapIndex.push(edit self, gap: Gap) {
  @gaps.push(gap)
  @longest = max(@longest, gap.span.length())
}

// Includes every gap that overlaps the span.
fn GapIndex.around(self, span: Span) -> [Gap] {
  first = @gaps.partition_point(gap => gap.span.start <= span.start - @longest)
  @gaps[first..@gaps.partition_point(gap => gap.span.start < span.end)]
}

fn all_offers(week: Week, takers: Takers) -> List<Offer> {
  gaps = week.shift_ids()
    .flat_map(shift => coverable(week, takers, shift).map(span => Gap { shift, span }))
  shortest = gaps.map(gap => least_cover(week.slots[gap.shift])).min() else return []
  var everywhere = GapIndex {}, by_post = Map<Text, GapIndex>()
  for gap in gaps.sorted_by(gap => gap.span.start) {
    everywhere.push(gap)
    by_post.get_or_insert(week.slots[gap.shift].post, GapIndex {}).push(gap)
  }

  var offers = List<Offer>()
  for id, person in week.people {
    var shifts = Set<ShiftId>()
    for spare in person.account.spare {
      for post in posts_beside(week, person, spare) {
        index = by_post.get(post) else continue
        for gap in index.around(spare) {
          if spare.overlap(gap.span) > 0 { shifts.add(gap.shift) }
        }
      }

      // Most spare time is a few minutes at either end of a shift, and can skip the wider search.
      if spare.length() < shortest { continue }
      for gap in everywhere.around(spare) {
        if spare.overlap(gap.span) >= least_cover(week.slots[gap.shift]) { shifts.add(gap.shift) }
      }
    }

    offers.append(shifts.keys().filter_map(shift => offer_of(week, takers, id, shift)))
  }

  offers
}

// The fewest minutes in a row that count as cover from someone who wasn't already at the post.
fn least_cover(slot: Slot) -> Int { min(longest_break, slot.span.length() / 2) + 1 }

// The posts of the work that this spare time runs straight on from, or into.
fn posts_beside(week: Week, person: Person, spare: Span) -> List<Text> {
  person.account.credits
    .filter(credit => credit.span.end == spare.start or credit.span.start == spare.end)
    .map(credit => week.slots[credit.shift].post)
}

fn offer_of(week: Week, takers: Takers, id: PersonId, shift: ShiftId) -> Offer? {
  person = week.people[id]
  slot = week.slots[shift]
  var minutes = 0, is_long_enough = false, is_handover = false
  for span in coverable(week, takers, shift) {
    for spare in person.account.spare {
      if spare.overlap(span) == 0 { continue }
      minutes += spare.overlap(span)
      if spare.overlap(span) >= least_cover(slot) { is_long_enough = true }
      if posts_beside(week, person, spare).has(slot.post) { is_handover = true }
    }
  }

  if not is_long_enough and not is_handover { return none }

  // People tend to cover posts that they know.
  knows_post = is_handover or person.shifts.any(own => week.slots[own].post == slot.post)
  Offer { person: id, shift, weight: if knows_post { 2 * minutes } else { minutes }, is_handover }
}
