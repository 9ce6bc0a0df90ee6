// Credits spare time to the open parts of other people's shifts.
//
// The clock doesn't say where anybody worked, so this goes by likelihood: the biggest offer is
// taken first, and a few stray minutes only count as a handover at the post where they began.
//
// If many shifts are open at once, everybody who's spare then has an offer for each. So people who
// offer the same minutes share one list, which is only gone through as each shift's turn comes.
import ./account { ShiftId }
import ./attendance
import ./settings { longest_break }
import ./spans { Span }
import ./swaps { TradedTo }
import ./week { Person, PersonId, Slot, Week }

data CoverOffer { person: PersonId, shift: ShiftId, weight: Int, is_handover: Bool }

// People who offered the same for each of these shifts when the round began, in order. For any one
// shift, it only stands for those who weren't at a handover there and whom `knows_post` describes.
data Crowd { shifts: List<ShiftId>, people: List<PersonId>, weight: Int, knows_post: Bool }

// An offer that waits its turn. `place` has the crowd that it's from, and its position there.
data Waiting { offer: CoverOffer, place: (Size, Size)? = none }

// The crowds as they were when a round began, and the handovers that were long enough to be in one.
data Round { crowds: List<Crowd>, handovers: Set<(PersonId, ShiftId)> }

pub fn credit(edit week: Week, traded_to: TradedTo) {
  claim week.follows(old week)

  // Cover can lead to a handover of its own, so look again until nothing is left.
  loop {
    var (round, queue) = start_round(week, traded_to)
    if queue.is_empty() { return }
    while queue.pop(is_stronger) is some(waiting) {
      offer = waiting.offer
      gaps = coverable(week, traded_to, offer.shift)
      if round.next_after(waiting, week, gaps) is some(next) { queue.push(next, is_stronger) }
      if not round.was_made(waiting, week) { continue }

      // A stronger offer may have taken some of these minutes since.
      current = offer_of(week, gaps, offer.person, offer.shift) else continue
      if current != offer {
        queue.push(Waiting { offer: current }, is_stronger)
        continue
      }

      for gap in gaps { week.credit(offer.person, offer.shift, gap) }
    }
  }
}

// A crowd stands for several shifts, so some of its people may have made another offer for this
// one.
fn Round.was_made(self, waiting: Waiting, week: Week) -> Bool {
  (crowd, _) = waiting.place else return true
  CoverOffer { person, shift, .. } = waiting.offer
  knows_post(week, person, shift) == @crowds[crowd].knows_post
    and not @handovers.has((person, shift))
}

// The same offer from the next of its crowd who has anything left to offer for the shift's gaps.
fn Round.next_after(self, waiting: Waiting, week: Week, gaps: [Span]) -> Waiting? {
  if gaps.is_empty() { return none }
  (crowd, at) = try waiting.place
  people = @crowds[crowd].people
  for later in at + 1..people.size {
    if offer_of(week, gaps, people[later], waiting.offer.shift) is not none {
      return Waiting {
        offer: CoverOffer { ..waiting.offer, person: people[later] },
        place: (crowd, later),
      }
    }
  }

  none
}

fn CoverOffer.rank(self) -> (Int, Bool, ShiftId, PersonId) {
  (-@weight, not @is_handover, @shift, @person)
}

fn is_stronger(a: Waiting, b: Waiting) -> Bool { a.offer.rank() < b.offer.rank() }

// If the person who was due punched and then forgot to, they were probably there, and needed no
// cover.
fn coverable(week: Week, traded_to: TradedTo, shift: ShiftId) -> List<Span> {
  slot = week.slots[shift]
  id = swaps.person_due(week, traded_to, shift)
  due = week.people[id]
  duty = if id == slot.owner { due.duty_of(slot.span) } else { slot.span }
  spans.without(slot.open, attendance.probably_worked(due.doubts, duty))
}

data Gap { shift: ShiftId, span: Span }

// Gaps in order of their starts, with the length of the longest.
data GapIndex { gaps: List<Gap> = [], longest: Int = 0 }

fn GapIndex.push(edit self, gap: Gap) {
  @gaps.push(gap)
  @longest = max(@longest, gap.span.length())
}

// Includes every gap that overlaps the span.
fn GapIndex.around(self, span: Span) -> [Gap] {
  first = @gaps.partition_point(gap => gap.span.start <= span.start - @longest)
  @gaps[first..@gaps.partition_point(gap => gap.span.start < span.end)]
}

// The queue starts with every handover, and with the first of each crowd for each of its shifts.
fn start_round(week: Week, traded_to: TradedTo) -> (Round, Heap<Waiting>) {
  gaps = week.shift_ids()
    .flat_map(shift => coverable(week, traded_to, shift).map(span => Gap { shift, span }))
  var queue = all_handovers(week, traded_to, gaps), handovers = Set<(PersonId, ShiftId)>()
  for Waiting { offer, .. } in queue {
    if offer.weight >= weight_of(least_cover(week.slots[offer.shift]), true) {
      handovers.add((offer.person, offer.shift))
    }
  }

  crowds = all_crowds(week, traded_to, gaps)
  for id, crowd in crowds {
    for shift in crowd.shifts {
      offer = CoverOffer {
        person: crowd.people[0],
        shift,
        weight: crowd.weight,
        is_handover: false,
      }

      queue.push(Waiting { offer, place: (id, 0) })
    }
  }

  (Round { crowds, handovers }, Heap.of(queue, is_stronger))
}

fn all_handovers(week: Week, traded_to: TradedTo, gaps: [Gap]) -> List<Waiting> {
  var by_post = Map<Text, GapIndex>()
  for gap in gaps.sorted_by(gap => gap.span.start) {
    by_post.get_or_insert(week.slots[gap.shift].post, GapIndex {}).push(gap)
  }

  var found = List<Waiting>()
  for id, person in week.people {
    var shifts = Set<ShiftId>()
    for spare in person.account.spare {
      for post in posts_beside(week, person, spare) {
        index = by_post.get(post) else continue
        for gap in index.around(spare) {
          if spare.overlap(gap.span) > 0 { shifts.add(gap.shift) }
        }
      }
    }

    for shift in shifts {
      offer = offer_of(week, coverable(week, traded_to, shift), id, shift)
      found.push(Waiting { offer: offer else panic("a handover of any length is an offer") })
    }
  }

  found
}

fn all_crowds(week: Week, traded_to: TradedTo, gaps: [Gap]) -> List<Crowd> {
  // Most gaps and most spare time are a few minutes at either end of a shift, and are left out.
  long_gaps = gaps.filter(gap => gap.span.length() >= least_cover(week.slots[gap.shift]))
  shortest = long_gaps.map(gap => least_cover(week.slots[gap.shift])).min() else return []

  // The first of each group of shifts with the same gaps stands for them all.
  groups = Set.of(long_gaps.map(gap => gap.shift))
    .keys()
    .group_by(shift => (coverable(week, traded_to, shift), least_cover(week.slots[shift])))
  var helpers = Map.of_pairs(groups.map((_, shifts) => (shifts[0], Set<PersonId>())))
  var index = GapIndex {}
  for gap in long_gaps.sorted_by(gap => gap.span.start) {
    if helpers.has(gap.shift) { index.push(gap) }
  }

  for id, person in week.people {
    for spare in person.account.spare {
      if spare.length() < shortest { continue }
      for gap in index.around(spare) {
        if spare.overlap(gap.span) >= least_cover(week.slots[gap.shift]) {
          helpers[gap.shift].add(id)
        }
      }
    }
  }

  var crowds = List<Crowd>()
  for (open, _), shifts in groups {
    crowds.append(crowds_for(week, shifts, open, helpers[shifts[0]].keys()))
  }

  crowds
}

// Sorts out the people who could cover these shifts, which all have these gaps.
fn crowds_for(week: Week, shifts: [ShiftId], gaps: [Span], helpers: [PersonId]) -> List<Crowd> {
  by_post = shifts.group_by(shift => week.slots[shift].post)
  var crowds = List<Crowd>()
  for minutes, people in helpers.group_by(id => minutes_offered(week.people[id], gaps)) {
    var staff = Map<Text, Set<PersonId>>()
    for id in people {
      for own in week.people[id].shifts {
        post = week.slots[own].post
        if by_post.has(post) { staff.get_or_insert(post, Set()).add(id) }
      }
    }

    crowds.push(Crowd { shifts, people, weight: weight_of(minutes, false), knows_post: false })
    for post, ids in staff {
      weight = weight_of(minutes, true)
      crowds.push(Crowd { shifts: by_post[post], people: ids.keys(), weight, knows_post: true })
    }
  }

  crowds
}

// The fewest minutes in a row that count as cover from someone who wasn't already at the post.
fn least_cover(slot: Slot) -> Int { min(longest_break, slot.span.length() / 2) + 1 }

// The posts of the work that this spare time runs straight on from, or into.
fn posts_beside(week: Week, person: Person, spare: Span) -> List<Text> {
  person.account.credits
    .filter(credit => credit.span.end == spare.start or credit.span.start == spare.end)
    .map(credit => week.slots[credit.shift].post)
}

fn minutes_offered(person: Person, gaps: [Span]) -> Int {
  gaps.sum(gap => spans.total_within(person.account.spare, gap))
}

fn knows_post(week: Week, id: PersonId, shift: ShiftId) -> Bool {
  week.people[id].shifts.any(own => week.slots[own].post == week.slots[shift].post)
}

// People tend to cover posts that they know.
fn weight_of(minutes: Int, is_post_known: Bool) -> Int {
  if is_post_known { 2 * minutes } else { minutes }
}

// `gaps` has the parts of the shift that can be covered.
fn offer_of(week: Week, gaps: [Span], id: PersonId, shift: ShiftId) -> CoverOffer? {
  person = week.people[id]
  slot = week.slots[shift]
  var is_long_enough = false, is_handover = false
  for span in gaps {
    for spare in person.account.spare {
      if spare.overlap(span) == 0 { continue }
      if spare.overlap(span) >= least_cover(slot) { is_long_enough = true }
      if posts_beside(week, person, spare).has(slot.post) { is_handover = true }
    }
  }

  if not is_long_enough and not is_handover { return none }
  weight = weight_of(minutes_offered(person, gaps), is_handover or knows_post(week, id, shift))
  CoverOffer { person: id, shift, weight, is_handover }
}
