// Proposes swaps, with the likeliest first, without trying every pair of missed shifts.
//
// Any offer of mornings for nights fits any offer of those nights for those mornings. So the offers
// are grouped by their hours, and only the best on each side of a group has to be looked at.
import ./account { ShiftId }
import ./spans { Span }
import ./swaps { Swap, fills_most }
import ./week { Week }

// The owner of a missed shift has spare time for most of the hours `other`, all but `unworked`.
pub data SwapOffer { own: ShiftId, other: Span, unworked: Int }

// Returns the offers with the worst first.
pub fn all(week: Week) -> List<SwapOffer> {
  missed = week.shift_ids().filter(id => week.slots[id].may_be_swapped() and week.is_missed(id))
  hours = Set.of(missed.map(id => week.slots[id].span)).keys()
  var found = List<SwapOffer>()
  for owner, shifts in missed.group_by(id => week.slots[id].owner) {
    spare = week.people[owner].account.spare
    for other in hours.filter(span => fills_most(spare, span)) {
      unworked = other.length() - spans.total_within(spare, other)
      for own in shifts { found.push(SwapOffer { own, other, unworked }) }
    }
  }

  found.sort_by(offer => (-offer.unworked, -offer.own))
  found
}

// Whether neither the shift nor the work has gone to another swap.
fn SwapOffer.stands(self, week: Week) -> Bool {
  slot = week.slots[@own]
  slot.open == [slot.span] and fills_most(week.people[slot.owner].account.spare, @other)
}

// The offers of an earlier shift for a later one, and of the later for the earlier. The best of
// each is last.
data Group { firsts: List<SwapOffer>, seconds: List<SwapOffer> }

fn Group.is_empty(self) -> Bool { @firsts.is_empty() or @seconds.is_empty() }

fn Group.best(self) -> (SwapOffer, SwapOffer) {
  (@firsts[@firsts.size - 1], @seconds[@seconds.size - 1])
}

// The swap that fits the punches best is the likeliest, and then the one whose shifts are closest
// in time.
fn Group.unlikeliness(self) -> (Int, Int, ShiftId, ShiftId) {
  (first, second) = @best()
  (first.unworked + second.unworked, first.other.start - second.other.start, first.own, second.own)
}

fn is_likelier(a: Group, b: Group) -> Bool { a.unlikeliness() < b.unlikeliness() }

pub type Reach = same_post | any_post

pub type Proposals { groups: Heap<Group> }

pub fn Proposals.new(week: Week, offers: [SwapOffer], reach: Reach) -> Proposals {
  sides = offers.filter(offer => offer.stands(week)).group_by(offer => {
    slot = week.slots[offer.own]
    (if reach is :same_post { slot.post[..] } else { "" }, slot.span, offer.other)
  })

  var groups = List<Group>()
  for (post, own, other), firsts in sides {
    if (own.start, own.end) < (other.start, other.end)
        and sides.get((post, other, own)) is some(seconds) {
      groups.push(Group { firsts, seconds })
    }
  }

  Proposals { groups: Heap.of(groups, is_likelier) }
}

// Returns the likeliest swap that's still possible in the week as it now is.
pub fn Proposals.next(edit self, week: Week) -> Swap? {
  loop {
    var group = try @groups.pop(is_likelier)
    (first, second) = group.best()
    is_possible = first.stands(week) and second.stands(week)
    if is_possible {
      _ = group.firsts.pop()
      _ = group.seconds.pop()
    }

    drop_fallen(edit group.firsts, week)
    drop_fallen(edit group.seconds, week)
    if not group.is_empty() { @groups.push(group, is_likelier) }
    if is_possible { return Swap { first: first.own, second: second.own } }
  }
}

fn drop_fallen(edit offers: List<SwapOffer>, week: Week) {
  while offers.last() is some(offer) and not offer.stands(week) { _ = offers.pop() }
}
