// Believes long days that the costs alone would not.
//
// Several long days have the same punches as several days of the shift beside one's own, apart from
// the first and the last. Whichever the costs favor wins once there are enough days, so no cost
// gets both right. Instead the punches are read again in favor of long days, and where the two
// readings differ, their flags decide.
part of pairing

// The cheapest reading, apart from where long days overrule it. Here and below, a stretch is given
// by the position of the burst that starts it.
fn read_with_long_days(evidence: Evidence) -> Reading {
  claim is_reading_of(result, evidence.bursts, evidence.expected.shifts)

  Evidence { bursts, places, .. } = evidence
  usual = cheapest_reading(evidence, List.filled(bursts.size, 0))
  positions = List.filled_by(bursts.size, at => Size(at))
  days =
    positions.filter(at => starts_long_day(evidence, at) or starts_day_through_gaps(evidence, at))
  if days.all(at => usual[at].starts_stretch) { return usual }

  long = cheapest_reading(evidence, discounts_for(evidence, days))
  off_roster = positions.filter(
    at => usual[at].starts_stretch
      and are_ends_of_time_off(places[at], places[at + 1])
      and not days.has(at)
  )
  var chosen = copy usual
  for (first, last) in disputes(usual, long) {
    saved = count_flags(usual[first..last + 1]) - count_flags(long[first..last + 1])
    gained = days.filter(at => first <= at < last and long[at].starts_stretch)
    if saved < 0 or (saved == 0 and may_have_moved(evidence, gained, off_roster)) { continue }
    for at in first..=last { chosen[at] = long[at] }
  }

  chosen
}

// Whether the stretch from this burst takes in one of the duties, and runs well outside it. It
// doesn't if it ends in the next duty or at its start, which is what two forgotten exits look like.
fn starts_long_day(evidence: Evidence, at: Size) -> Bool {
  Evidence { bursts, places, expected, .. } = evidence
  at + 1 < bursts.size
    and are_ends_of_long_day(places[at], places[at + 1])
    and expected.duties.any(duty => bursts[at].time < duty.middle() < bursts[at + 1].time)
}

// Whether the stretch from this burst is a long one through duties that only short gaps divide. It
// isn't if either end is at some other duty, which again is what two forgotten punches look like.
fn starts_day_through_gaps(evidence: Evidence, at: Size) -> Bool {
  Evidence { bursts, places, expected, settings, .. } = evidence
  (start, end) = (bursts[at].time, bursts.get(at + 1)?.time else return false)
  if not is_long(end - start, settings) { return false }
  stretch = Span { start, end }
  if expected.duties.count(duty => stretch.overlap(duty) > 0) < 2 { return false }
  days = working_days(expected.duties)
  [day] = days.filter(each => stretch.overlap(each) > 0) else return false
  [at, at + 1].all(
    each => places[each] is :off_duty or nearest_duty(bursts[each].time, days) == day
  )
}

// Joins the duties that only short gaps divide.
fn working_days(duties: [Span]) -> List<Span> {
  spans.merged(duties.map(duty => Span { ..duty, end: duty.end + widest_gap_worked_through }))
    .map(day => Span { ..day, end: day.end - widest_gap_worked_through })
}

table are_ends_of_long_day(entry: Place, exit: Place) -> Bool {
  :at_start or :off_duty | :off_duty => true
  :off_duty              | :at_end   => true
  _                      | _         => false
}

table are_ends_of_time_off(entry: Place, exit: Place) -> Bool {
  :at_end or :off_duty | :at_start or :off_duty => true
  _                    | _                      => false
}

// What to take off the cost of the stretch from each burst. A long day isn't doubted for its
// length, and one with overtime that's next to another like it outweighs any two flags.
fn discounts_for(evidence: Evidence, days: [Size]) -> List<Int> {
  Evidence { bursts, places, expected, settings, .. } = evidence
  var discounts = List.filled(bursts.size, 0)
  for at in days {
    ends = (places[at], places[at + 1])
    is_repeated = are_ends_of_long_day(ends.0, ends.1)
      and days.any(other => are_neighbors(at, other) and (places[other], places[other + 1]) == ends)
    stretch = Span { start: bursts[at].time, end: bursts[at + 1].time }
    discounts[at] = cost_of_length(stretch, expected, settings)
    if is_repeated { discounts[at] += 2 * Place.off_duty.alone }
  }

  discounts
}

// A stretch takes two bursts, so the next one starts two further on.
fn are_neighbors(stretch: Size, other: Size) -> Bool { (other - stretch).abs() == 2 }

// The first and last bursts of each part where the readings differ. No stretch of either crosses
// the ends of a part, so each can be settled by itself.
fn disputes(one: Reading, other: Reading) -> List<(Size, Size)> {
  var found = List<(Size, Size)>(), first: Size = 0, do_differ = false
  for at, usage in one {
    if usage.starts_stretch != other[at].starts_stretch {
      do_differ = true
    } else if not usage.starts_stretch {
      if do_differ { found.push((first, at)) }
      first = at + 1
      do_differ = false
    }
  }

  found
}

// Whether the person seems to have worked the hours between these long days instead: just before or
// after them, the usual reading has more work off the roster, with a punch near the same time of
// day.
fn may_have_moved(evidence: Evidence, days: [Size], off_roster: [Size]) -> Bool {
  Evidence { bursts, places, .. } = evidence
  ends = days.flat_map(at => [at, at + 1])
  off_roster
    .flat_map(at => [at, at + 1])
    .filter(at => places[at] is :off_duty and not ends.has(at))
    .any(
      at => ends.any(
        end => fit_in_two_stretches(at, end) and are_near_in_time_of_day(bursts[at], bursts[end])
      )
    )
}

// Two stretches in a row take four bursts, so their outer ends are three apart.
fn fit_in_two_stretches(burst: Size, other: Size) -> Bool { (other - burst).abs() <= 3 }

// Whether the two are within two hours of the same time of day.
fn are_near_in_time_of_day(a: Burst, b: Burst) -> Bool {
  (a.time - b.time + near).floor_mod(24 * 60) <= 2 * near
}
