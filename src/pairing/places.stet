// Where each punch falls on the person's own roster, and what that costs as an entry, an exit or a
// flag.
part of pairing

// The costs are set so that these come out right, and pairing.tests has a case for each:
// - An exit at the end of one shift and an entry at the start of the next are two forgotten
//   punches, and not a night's work.
// - A stretch that only has one end against the grain is real work, as after swapping into the
//   shift before one's own.
// - When one end of a day with a long lunch is forgotten, the lunch isn't taken for the work, even
//   if the punch at the other end is two hours outside the shift.
// - On a day with overtime, a break that falls at the shift's start or end is still a break. So is
//   going out and back in between two close shifts.
table Place         | as_entry: Int | as_exit: Int | alone: Int {
  at_start          | 0             | 5500         | 3000
  at_end            | 5500          | 0            | 3000
  at_start_or_break | 0             | 1000         | 3000
  at_end_or_break   | 1000          | 0            | 3000
  on_duty           | 1000          | 1000         | 3700
  off_duty          | 2000          | 2000         | 9000
}

fn distance(a: Minute, b: Minute) -> Int { (a - b).abs() }

fn distance_to_edge(time: Minute, span: Span) -> Int {
  min(distance(time, span.start), distance(time, span.end))
}

fn nearest_duty(time: Minute, duties: [Span]) -> Span? {
  duties.min_by(duty => distance_to_edge(time, duty))
}

// Only the closest punch is at a duty's start or end, so an hour's work has an entry and an exit.
fn place_of(bursts: [Burst], at: Size, expected: Expected) -> Place {
  Expected { shifts, duties, .. } = expected
  time = bursts[at].time
  duty = nearest_duty(time, duties) else return :off_duty
  is_start = distance(time, duty.start) <= distance(time, duty.end)
  edge = if is_start { duty.start } else { duty.end }
  gap = distance(time, edge)
  is_closest = (at == 0 or distance(bursts[at - 1].time, edge) > gap)
    and (at + 1 == bursts.size or distance(bursts[at + 1].time, edge) >= gap)
  if gap <= near and is_closest {
    if is_start {
      came_early = at > 0 and nearest_duty(bursts[at - 1].time, duties) == duty
      is_break = (came_early and may_start_break(bursts, at)) or may_go_out(bursts, at, shifts)
      return if is_break { :at_start_or_break } else { :at_start }
    }

    stayed_on = at + 1 < bursts.size and nearest_duty(bursts[at + 1].time, duties) == duty
    is_break = (stayed_on and may_end_break(bursts, at)) or may_come_back(bursts, at, shifts)
    return if is_break { :at_end_or_break } else { :at_end }
  }

  if duties.any(each => each.start <= time < each.end) { :on_duty } else { :off_duty }
}

fn may_start_break(bursts: [Burst], at: Size) -> Bool {
  at + 1 < bursts.size and bursts[at + 1].time - bursts[at].time <= longest_lunch
}

fn may_end_break(bursts: [Burst], at: Size) -> Bool { at > 0 and may_start_break(bursts, at - 1) }
