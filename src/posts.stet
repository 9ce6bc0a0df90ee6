// Finds the minutes when a post stood empty: somebody was due there, and nobody was credited there.
import ./attendance { Doubt }
import ./spans { Span, depth }
import ./week { Person, Week }

// `unconfirmed` is time with no credited work when a missing punch means that somebody may have
// been there all the same. Both lists are in order.
pub data Post { name: Text, empty: List<Span>, unconfirmed: List<Span> }

// What's known about one post.
data Staffing { due: List<Span> = [], manned: List<Span> = [], unknown: List<Span> = [] }

// Returns every post on the roster, in order of name.
pub fn survey(week: Week) -> List<Post> {
  var posts = Map<Text, Staffing>()
  for slot in week.slots {
    edit staffing = posts.get_or_insert(slot.post, Staffing {})
    staffing.due.push(slot.span)
    staffing.unknown.extend(slot.unknown)
  }

  for person in week.people {
    for credit in person.account.credits {
      posts[week.slots[credit.shift].post].manned.push(credit.span)
    }
  }

  strays = week.people.flat_map(person => stray_punches(person))
  posts.keys().sorted().map(name => judge(name, posts[name], strays))
}

// An unpaired punch outside the person's own shifts may be one end of cover at any post.
fn stray_punches(person: Person) -> List<Doubt> {
  person.doubts.filter(
    doubt => doubt.punch.missing is :either
      and not person.duties.any(duty => duty.start <= doubt.punch.time < duty.end)
  )
}

fn judge(name: Str, staffing: Staffing, strays: [Doubt]) -> Post {
  // The post is only called empty or unconfirmed when it was unmanned, and then it's just one.
  claim every minute: Int {
    (depth(result.empty, minute) > 0 or depth(result.unconfirmed, minute) > 0)
      == (depth(staffing.due, minute) > 0 and depth(staffing.manned, minute) == 0)
  }

  claim every minute: Int {
    if depth(result.empty, minute) > 0 {
      depth(result.unconfirmed, minute) == 0 and depth(staffing.unknown, minute) == 0
    }
  }

  unmanned = spans.without(spans.merged(staffing.due), spans.merged(staffing.manned))
  unexplained = spans.without(unmanned, staffing.unknown)
  maybe_covered = unexplained.flat_map(gap => attendance.probably_worked(strays, gap))
  empty = spans.without(unexplained, maybe_covered)
  Post {
    name,
    empty: spans.merged(empty),
    unconfirmed: spans.merged(spans.without(unmanned, empty)),
  }
}
