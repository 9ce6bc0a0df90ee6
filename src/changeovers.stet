// Where somebody goes straight from one of their own shifts into the next.
part of pairing

// Shifts that are at most this far apart are like a double shift.
const widest_changeover = 15

// At a changeover, a second tap always counts, unless another punch is this close.
const changeover_quiet = 60

data Changeover { before: Span, after: Span }

// The changeovers that a punch at this time could be for.
fn changeovers_at(time: Minute, shifts: [Span]) -> List<Changeover> {
  claim result.is_empty() or is_at_edge(time, shifts)

  var found = List<Changeover>()
  for before in shifts {
    if distance(time, before.end) > reentry_margin + widest_changeover { continue }
    for after in shifts {
      changeover = Changeover { before, after }
      if 0 <= after.start - before.end <= widest_changeover and changeover.has(time) {
        found.push(changeover)
      }
    }
  }

  found
}

fn Changeover.has(self, time: Minute) -> Bool {
  @before.end - reentry_margin <= time <= @after.start + reentry_margin and not @is_at_far_end(time)
}

// Whether a punch is for starting the first shift or ending the second, which are close by if the
// shifts are short.
fn Changeover.is_at_far_end(self, time: Minute) -> Bool {
  time < min(@before.middle(), @before.start + reentry_margin)
    or time > max(@after.middle(), @after.end - reentry_margin)
}

// Whether the group's second tap is for going straight back in, and so is never a double tap.
fn is_changeover(groups: [Burst], at: Size, punches: [Minute], shifts: [Span]) -> Bool {
  time = groups[at].time
  groups[at].size > 1
    and changeovers_at(time, shifts).any(
      changeover => (at == 0
          or time - groups[at - 1].last_heeded(punches, shifts) > changeover_quiet
          or changeover.is_at_far_end(groups[at - 1].time))
        and (at + 1 == groups.size
          or groups[at + 1].time - time > changeover_quiet
          or changeover.is_at_far_end(groups[at + 1].time))
    )
}

// Whether the burst was split from its second tap.
fn has_second_tap(bursts: [Burst], at: Size) -> Bool {
  bursts.get(at + 1) is some(next) and next.is_second_tap
}

// Whether the burst has the first of several taps at a changeover. It may then be an exit, even if
// it's the closest to the start of the next duty.
fn may_go_out(bursts: [Burst], at: Size, shifts: [Span]) -> Bool {
  if has_second_tap(bursts, at) { return true }
  (has_earlier, has_later) = neighbors_at_changeover(bursts, at, shifts) else return false
  not has_earlier and (has_later or bursts[at].size > 1)
}

// The same for the last of them, which may be an entry.
fn may_come_back(bursts: [Burst], at: Size, shifts: [Span]) -> Bool {
  if bursts[at].is_second_tap { return true }
  (has_earlier, has_later) = neighbors_at_changeover(bursts, at, shifts) else return false
  not has_later and (has_earlier or bursts[at].size > 1)
}

// If the burst is at a changeover, says whether the bursts before and after it are there too.
fn neighbors_at_changeover(bursts: [Burst], at: Size, shifts: [Span]) -> (Bool, Bool)? {
  changeover = try changeovers_at(bursts[at].time, shifts).first()
  (
    at > 0 and changeover.has(bursts[at - 1].time),
    at + 1 < bursts.size and changeover.has(bursts[at + 1].time),
  )
}
