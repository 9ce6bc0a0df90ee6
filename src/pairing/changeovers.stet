// Where somebody goes straight from one of their own shifts into the next.
part of pairing

// At a changeover, a second tap always counts, unless another punch is this close.
const changeover_quiet = 60

// A punch that's less than this far inside the outer end of a double shift is for that end.
const far_end_reach = 30

data Changeover { before: Span, after: Span }

// The changeovers that a punch at this time could be for.
fn changeovers_at(time: Minute, shifts: [Span]) -> List<Changeover> {
  claim result.is_empty() or is_at_edge(time, shifts)

  var found = List<Changeover>()
  for before in shifts {
    if distance(time, before.end) > reentry_reach + widest_changeover { continue }
    for after in shifts {
      changeover = Changeover { before, after }
      if 0 <= after.start - before.end <= widest_changeover and changeover.has(time) {
        found.push(changeover)
      }
    }
  }

  found
}

fn Changeover.has(self, time: Minute) -> Bool {
  @before.end - reentry_reach <= time <= @after.start + reentry_reach and not @is_at_far_end(time)
}

// Whether a punch is for starting the first shift or ending the second, which are close by if the
// shifts are short.
fn Changeover.is_at_far_end(self, time: Minute) -> Bool {
  time < min(@before.middle(), @before.start + far_end_reach)
    or time > max(@after.middle(), @after.end - far_end_reach)
}

// Makes a punch of its own of each second tap that's for going from one shift into the next.
fn split_changeovers(groups: [Burst], punches: [Minute], shifts: [Span]) -> List<Burst> {
  claim every group in groups {
    any burst in result { burst.first == group.first }
  }

  claim every burst in result {
    any group in groups {
      if burst.is_second_tap {
        burst.first == group.first + 1 and is_at_edge(group.time, shifts)
      } else {
        burst.first == group.first and burst.time == group.time
      }
    }
  }

  var bursts = List<Burst>()
  for at, group in groups {
    Burst { first, size, time, direction, .. } = group
    if is_changeover(groups, at, punches, shifts) and not is_vouched_for(groups, at) {
      is_second_marked = group.may_be_marked_second(punches)
      bursts.push(Burst {
        first,
        size: 1,
        time,
        direction: if is_second_marked { none } else { direction },
      })

      bursts.push(Burst {
        first: first + 1,
        size: size - 1,
        time: punches[first + 1],
        is_second_tap: true,
        direction: if is_second_marked { direction } else { none },
      })
    } else {
      bursts.push(Burst { first, size, time, direction })
    }
  }

  bursts
}

// Whether the group's second tap is for going straight back in, and so is never a double tap.
fn is_changeover(groups: [Burst], at: Size, punches: [Minute], shifts: [Span]) -> Bool {
  time = groups[at].time
  groups[at].size > 1
    and changeovers_at(time, shifts).any(
      changeover => (at == 0
          or time - groups[at - 1].last_heeded(punches, shifts) > changeover_quiet
          or changeover.is_at_far_end(groups[at - 1].time))
        and (at + 1 == groups.size
          or groups[at + 1].time - time > changeover_quiet
          or changeover.is_at_far_end(groups[at + 1].time))
    )
}

// The two taps of a changeover aren't a stretch, which would hide that both ends were forgotten.
// Marking the later one as an `out` doesn't change that, unless the earlier is marked too.
fn are_changeover_taps(burst: Burst, next: Burst, shifts: [Span], settings: Settings) -> Bool {
  next.is_second_tap
    or (burst.direction is none
      and next.direction is some(:exit)
      and next.time - burst.time <= settings.double_tap
      and not changeovers_at(burst.time, shifts).is_empty())
}

// Whether the burst was split from its second tap.
fn has_second_tap(bursts: [Burst], at: Size) -> Bool {
  bursts.get(at + 1) is some(next) and next.is_second_tap
}

// Whether the burst has the first of several taps at a changeover. It may then be an exit, even if
// it's the closest to the start of the next duty.
fn may_go_out(bursts: [Burst], at: Size, shifts: [Span]) -> Bool {
  if has_second_tap(bursts, at) { return true }
  (has_earlier, has_later) = neighbors_at_changeover(bursts, at, shifts) else return false
  not has_earlier and (has_later or bursts[at].size > 1)
}

// The same for the last of them, which may be an entry.
fn may_come_back(bursts: [Burst], at: Size, shifts: [Span]) -> Bool {
  if bursts[at].is_second_tap { return true }
  (has_earlier, has_later) = neighbors_at_changeover(bursts, at, shifts) else return false
  not has_later and (has_earlier or bursts[at].size > 1)
}

// If the burst is at a changeover, says whether the bursts before and after it are there too.
fn neighbors_at_changeover(bursts: [Burst], at: Size, shifts: [Span]) -> (Bool, Bool)? {
  changeover = try changeovers_at(bursts[at].time, shifts).first()
  (
    at > 0 and changeover.has(bursts[at - 1].time),
    at + 1 < bursts.size and changeover.has(bursts[at + 1].time),
  )
}
