// Says whether an unpaired punch lacks its entry or its exit, where that's clear.
part of pairing

// An unpaired punch that's further inside a shift than this may be for a break, so it has no known
// direction.
const direction_reach = 30

fn missing_half(evidence: Evidence, at: Size) -> Missing {
  Evidence { bursts, places, expected, .. } = evidence
  if bursts[at].direction is some(direction) { return direction.lacks }
  time = bursts[at].time
  duty = nearest_duty(time, expected.duties) else return :either
  match places[at] {
    :at_start | :at_start_or_break => {
      reach = if may_start_break(bursts, at) { 0 } else { direction_reach }
      if time <= duty.start + reach and not has_second_tap(bursts, at) { :exit } else { :either }
    }
    :at_end | :at_end_or_break => {
      reach = if may_end_break(bursts, at) { 0 } else { direction_reach }
      if time >= duty.end - reach and not bursts[at].is_second_tap { :entry } else { :either }
    }
    :on_duty | :off_duty => :either
  }
}
