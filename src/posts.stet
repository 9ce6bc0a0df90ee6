// Finds the minutes when a post stood empty: somebody was due there, and nobody was credited there.
import ./account { Credit }
import ./attendance { Doubt, is_in_doubt }
import ./matching { Matched }
import ./settings { near }
import ./spans { Span, depth }
import ./week { Person, Slot, Week }

// `unconfirmed` is time with no credited work when a missing punch means that somebody may have
// been there all the same. Both lists are in order.
pub data Post { name: Text, empty: List<Span>, unconfirmed: List<Span> }

// What's known about one post.
data Staffing { due: List<Span> = [], manned: List<Span> = [], unknown: List<Span> = [] }

spec fn is_due(slots: [Slot], post: Str, minute: Int) -> Bool {
  any slot in slots { slot.post == post and slot.span.has(minute) }
}

spec fn is_credited_at(credits: [Credit], slots: [Slot], post: Str, minute: Int) -> Bool {
  any credit in credits {
    credit.shift < slots.size and slots[credit.shift].post == post and credit.span.has(minute)
  }
}

spec fn is_manned(people: [Person], slots: [Slot], post: Str, minute: Int) -> Bool {
  any person in people { is_credited_at(person.account.credits, slots, post, minute) }
}

// Returns every post on the roster, in order of name.
pub fn survey(matched: Matched) -> List<Post> {
  claim every slot in matched.week.slots { result.any(post => post.name == slot.post) }

  // A post is empty or unconfirmed just when somebody is due there and nobody is credited there.
  claim every post in result {
    every minute: Int {
      (depth(post.empty, minute) > 0 or depth(post.unconfirmed, minute) > 0)
        == (is_due(matched.week.slots, post.name, minute)
          and not is_manned(matched.week.people, matched.week.slots, post.name, minute))
    }
  }

  // It isn't called empty while a missing punch leaves one of its shifts in doubt.
  claim every post in result {
    every slot in matched.week.slots {
      every minute: Int {
        if slot.post == post.name and depth(post.empty, minute) > 0 {
          not is_in_doubt(
            matched.week.people[slot.owner].account.card,
            slot.span,
            matched.week.settings.longest,
            minute,
          )
        }
      }
    }
  }

  // That includes a missing punch of the partner who got the shift in a swap.
  claim every post in result {
    every id, slot in matched.week.slots {
      every minute: Int {
        if slot.post == post.name and depth(post.empty, minute) > 0 {
          not matched.is_partner_in_doubt(id, minute)
        }
      }
    }
  }

  week = matched.week
  unknown = List.filled_by(week.slots.size, id => matched.unknown(id))
  posts = staffing_by_post(week, unknown)
  strays = week.people.flat_map(person => stray_punches(person))
  names = posts.keys().sorted()
  prove every slot in week.slots { names.has(slot.post) }
  names.map(name => judge(name, posts[name], strays, week.settings.longest))
}

spec fn has_slots(posts: Map<Text, Staffing>, slots: [Slot], unknown: [List<Span>]) -> Bool {
  (every id, slot in slots {
    id < unknown.size and posts.get(slot.post) is some(staffing) and every minute: Int {
      depth(unknown[id], minute) <= depth(staffing.unknown, minute)
    }
  })
    and every name, staffing in posts {
      every minute: Int {
        (depth(staffing.due, minute) > 0) == is_due(slots, name, minute)
      }
    }
}

// `unknown` has the parts of each slot that are in doubt.
fn staffing_by_post(week: Week, unknown: [List<Span>]) -> Map<Text, Staffing> {
  claim has_slots(result, week.slots, unknown)
  claim every name, staffing in result {
    every minute: Int {
      (depth(staffing.manned, minute) > 0) == is_manned(week.people, week.slots, name, minute)
    }
  }

  var posts = Map<Text, Staffing>()
  for at, slot in week.slots {
    invariant has_slots(posts, week.slots[..at], unknown)
    invariant every _, staffing in posts { staffing.manned.is_empty() }

    edit staffing = posts.get_or_insert(slot.post, Staffing {})
    staffing.due.push(slot.span)
    staffing.unknown.extend(unknown[at])
  }

  for id, person in week.people {
    invariant has_slots(posts, week.slots, unknown)
    invariant every name, staffing in posts {
      every minute: Int {
        (depth(staffing.manned, minute) > 0)
          == is_manned(week.people[..id], week.slots, name, minute)
      }
    }

    for at, credit in person.account.credits {
      invariant has_slots(posts, week.slots, unknown)
      invariant every name, staffing in posts {
        every minute: Int {
          (depth(staffing.manned, minute) > 0)
            == (is_manned(week.people[..id], week.slots, name, minute)
              or is_credited_at(person.account.credits[..at], week.slots, name, minute))
        }
      }

      posts[week.slots[credit.shift].post].manned.push(credit.span)
    }
  }

  posts
}

// An unpaired punch outside the person's own shifts may be one end of cover at any post.
fn stray_punches(person: Person) -> List<Doubt> {
  person.doubts.filter(
    doubt => not person.duties.any(
      duty => duty.start <= doubt.punch.time < duty.end or is_end_of(doubt, duty)
    )
  )
}

// Whether the punch is known to lead into the duty, or out of it. An `in` or an `out` has a known
// direction wherever it is, so that alone doesn't show it.
fn is_end_of(doubt: Doubt, duty: Span) -> Bool {
  doubt.punch.missing is not :either and doubt.is_near(duty) and doubt.window.overlap(duty) > 0
}

// The parts of the gap that a stretch of up to `reach` minutes from a nearby stray could have held.
fn possible_cover(strays: [Doubt], gap: Span, reach: Int) -> List<Span> {
  strays.filter(stray => stray.is_near(gap)).filter_map(stray => {
    start = max(max(gap.start, stray.window.start), stray.punch.time - reach)
    end = min(min(gap.end, stray.window.end), stray.punch.time + reach)
    if start < end { Span { start, end } } else { none }
  })
}

fn judge(name: Str, staffing: Staffing, strays: [Doubt], longest: Size) -> Post {
  claim result.name == name

  // The post is only called empty or unconfirmed when it was unmanned, and then it's just one.
  claim every minute: Int {
    (depth(result.empty, minute) > 0 or depth(result.unconfirmed, minute) > 0)
      == (depth(staffing.due, minute) > 0 and depth(staffing.manned, minute) == 0)
  }

  claim every minute: Int {
    if depth(result.empty, minute) > 0 {
      depth(result.unconfirmed, minute) == 0 and depth(staffing.unknown, minute) == 0
    }
  }

  unmanned = spans.without(spans.merged(staffing.due), spans.merged(staffing.manned))
  unexplained = spans.without(unmanned, staffing.unknown)

  // A stretch can be over `longest` if it matches a shift.
  longest_shift = staffing.due.map(shift => shift.length()).max() else panic("a post has a shift")
  reach = max(longest, longest_shift + 2 * near)
  maybe_covered = unexplained.flat_map(gap => possible_cover(strays, gap, reach))
  empty = spans.without(unexplained, maybe_covered)
  Post {
    name,
    empty: spans.merged(empty),
    unconfirmed: spans.merged(spans.without(unmanned, empty)),
  }
}
