// Picks the most plausible pairing of one person's punches.
//
// Every reading of the punches gets a cost for each odd thing that it asks us to believe, and
// dynamic programming finds the cheapest. An entry is only ever paired with the next punch that
// isn't a double tap, so a break is never paid for by skipping over a punch. The supervisor's marks
// change no cost, and only rule out the readings that disobey them.
part changeovers, long_days

import ./settings { Settings, longest_break, longest_lunch, near }
import ./spans { Minute, Span }
import ./timecard { Direction, Mark, Missing, Role, Timecard }

// What the roster leads us to expect of one person.
pub data Expected {
  shifts: [Span],       // their own shifts
  duties: [Span],       // the same, in order, with back-to-back ones joined
  long_shifts: [Span],  // anybody's shifts, as picked by `long_shifts`
}

// Where a punch falls on the person's own roster, and the cost of each role there. The costs are
// set so that these come out right, and pairing.tests has a case for each:
// - An exit at the end of one shift and an entry at the start of the next are two forgotten
//   punches, and not a night's work.
// - A stretch that only has one end against the grain is real work, as after swapping into the
//   shift before one's own.
// - When one end of a day with a long lunch is forgotten, the lunch isn't taken for the work, even
//   if the punch at the other end is two hours outside the shift.
// - On a day with overtime, a break that falls at the shift's start or end is still a break. So is
//   going out and back in between two close shifts.
table Place         | as_entry: Int | as_exit: Int | alone: Int {
  at_start          | 0             | 5500         | 3000
  at_end            | 5500          | 0            | 3000
  at_start_or_break | 0             | 1000         | 3000
  at_end_or_break   | 1000          | 0            | 3000
  on_duty           | 1000          | 1000         | 3700
  off_duty          | 2000          | 2000         | 9000
}

const cost_per_minute_off_duty = 2

// Without these, a break or a slow second tap off the roster would read as the work itself.
const cost_of_short_stretch = 1500
const cost_of_short_stretch_off_duty = 7500

// Just enough for six hours of work off the roster to be believed before a long lunch beside them.
const cost_of_lunch_length_off_duty = 600

// Without this, a week of mornings in place of afternoons would read as 16-hour nights.
const cost_of_long_stretch = 7000
const long_stretch = 13 * 60

// One's own shift with this much overtime doesn't count as a long stretch.
const usual_overtime = 6 * 60

// An unpaired punch that's further inside a shift than this may be for a break.
const edge_margin = 30

// The clock can't tell a double tap from going out and straight back in. That's only believed if
// the first tap is this close to the start or the end of one of the person's own shifts.
const reentry_margin = 30

// A punch and the double taps that follow it. `first` is its index among the punches. It's a second
// tap if it was split from the burst before, at a changeover between two shifts. It has a
// direction if the supervisor marked it.
data Burst {
  first: Size,
  size: Size,
  time: Minute,
  is_second_tap: Bool = false,
  direction: Direction? = none,
}

// How to read a burst that no earlier punch is paired with. A stretch ends at the next burst, whose
// second tap may begin another, as when someone clocks out of one shift and into the next.
type Move = leave_unpaired | pair | pair_and_reenter

// The first move in the cheapest reading of the remaining bursts, and the cost of that reading.
data Plan { move: Move, cost: Int }

// The hours for which someone who comes early and leaves late might be on the clock unusually long.
pub fn long_shifts(shifts: [Span], settings: Settings) -> List<Span> {
  Set.of(shifts.filter(shift => is_long(shift.length() + 2 * near, settings))).keys()
}

// Whether a stretch of this many minutes needs the roster to vouch for it.
fn is_long(minutes: Int, settings: Settings) -> Bool {
  minutes > min(long_stretch, settings.longest)
}

// Each of the card's double taps comes at most `window` minutes after a punch that counts, so a
// row of taps can't carry the window along.
pub spec fn taps_are_repeats(card: Timecard, window: Int) -> Bool {
  every tap in card.double_taps {
    any first: Minute { card.counts(first) and first <= tap <= first + window }
  }
}

// `punches` has to be sorted. Each mark is at the time of a punch, and no two share a time.
pub fn pair(
  punches: [Minute],
  expected: Expected,
  settings: Settings,
  marks: [Mark] = [],
) -> Timecard {
  claim result.marks == marks
  claim every time: Int { result.shows(time) == punches.count(punch => punch == time) }
  claim taps_are_repeats(result, settings.double_tap)

  Timecard(punches, cheapest_roles(punches, marks, expected, settings), marks)
}

// Whether one of the shifts starts or ends within 30 minutes of this time.
spec fn is_at_edge(time: Int, shifts: [Span]) -> Bool {
  any shift in shifts {
    time - 30 <= shift.start <= time + 30 or time - 30 <= shift.end <= time + 30
  }
}

spec fn is_marked_after(time: Int, until: Int, marks: [Mark]) -> Bool {
  any mark in marks { time < mark.time <= until }
}

fn cheapest_roles(
  punches: [Minute],
  marks: [Mark],
  expected: Expected,
  settings: Settings,
) -> List<Role> {
  require punches.is_sorted()
  claim result.size == punches.size

  // Every punch counts, or is within the double-tap time of one that does.
  claim every tap, time in punches {
    any first in 0..=tap {
      result[first] is not :double_tap and time - punches[first] <= settings.double_tap
    }
  }

  // Nobody goes out and straight back in, except at the edge of one of their own shifts, or if the
  // supervisor has marked a punch since.
  claim every out in 0..punches.size {
    every back in out + 1..punches.size {
      if result[out] is :exit and punches[back] - punches[out] <= settings.double_tap {
        result[back] is :double_tap
          or is_at_edge(punches[out], expected.shifts)
          or is_marked_after(punches[out], punches[back], marks)
      }
    }
  }

  groups = group_taps(punches, settings.double_tap, marks)
  bursts = split_changeovers(groups, punches, expected.shifts)
  plans = plan_with_long_days(punches, bursts, expected, settings)
  var roles = List.filled(punches.size, Role.double_tap), at = 0, is_reentry = false
  while at < bursts.size {
    invariant every done, each in bursts {
      if done < at or (done == at and is_reentry) { roles[each.first] is not :double_tap }
    }

    invariant every tap, role in roles {
      if role is :exit {
        any group in groups { tap == group.first }
      }
    }

    invariant every tap, role in roles {
      role is :double_tap or any group in groups {
        tap == group.first or (tap == group.first + 1 and is_at_edge(group.time, expected.shifts))
      }
    }

    invariant if is_reentry { not bursts[at].is_second_tap }

    burst = bursts[at]
    move = plans.move_at(at, is_reentry)
    tap = if is_reentry { burst.first + 1 } else { burst.first }
    if move is :leave_unpaired {
      roles[tap] = :unpaired(missing_half(bursts, at, expected))
    } else {
      roles[tap] = :entry
      roles[bursts[at + 1].first] = :exit
    }

    at += if move is :pair { 2 } else { 1 }
    is_reentry = move is :pair_and_reenter
  }

  roles
}

// A marked punch is never a double tap, so it always begins a burst.
fn group_taps(punches: [Minute], window: Size, marks: [Mark] = []) -> List<Burst> {
  require punches.is_sorted()
  claim every burst in result {
    burst.first < punches.size and burst.time == punches[burst.first]
  }

  claim every tap, time in punches {
    any burst in result { burst.first <= tap and time - burst.time <= window }
  }

  // Each burst begins too late to be a double tap of an earlier one, unless a mark came between.
  claim every burst in result {
    every later in result {
      if burst.first < later.first {
        later.time - burst.time > window or is_marked_after(burst.time, later.time, marks)
      }
    }
  }

  var bursts = List<Burst>()
  for first, time in punches {
    invariant every burst in bursts { burst.first < first and burst.time == punches[burst.first] }

    invariant every at, burst in bursts {
      every later in bursts[at + 1..] {
        burst.first < later.first
          and (later.time - burst.time > window or is_marked_after(burst.time, later.time, marks))
      }
    }

    is_new_minute = first == 0 or punches[first - 1] < time
    direction = marks.first_where(mark => is_new_minute and mark.time == time)?.direction
    if direction is none and bursts.last() is some(last) and time - last.time <= window {
      bursts[bursts.size - 1].size += 1
    } else {
      bursts.push(Burst { first, size: 1, time, direction })
    }
  }

  bursts
}

// Makes a punch of its own of each second tap that's for going from one shift into the next.
fn split_changeovers(groups: [Burst], punches: [Minute], shifts: [Span]) -> List<Burst> {
  claim every group in groups {
    any burst in result { burst.first == group.first }
  }

  claim every burst in result {
    any group in groups {
      if burst.is_second_tap {
        burst.first == group.first + 1 and is_at_edge(group.time, shifts)
      } else {
        burst.first == group.first and burst.time == group.time
      }
    }
  }

  var bursts = List<Burst>()
  for at, group in groups {
    Burst { first, size, time, direction, .. } = group
    if is_changeover(groups, at, punches, shifts) and not is_vouched_for(groups, at) {
      is_second_marked = group.may_be_marked_second(punches)
      bursts.push(Burst {
        first,
        size: 1,
        time,
        direction: if is_second_marked { none } else { direction },
      })

      bursts.push(Burst {
        first: first + 1,
        size: size - 1,
        time: punches[first + 1],
        is_second_tap: true,
        direction: if is_second_marked { direction } else { none },
      })
    } else {
      bursts.push(Burst { first, size, time, direction })
    }
  }

  bursts
}

// Whether this burst is an `in` and the next is an `out`, which always makes a stretch.
fn is_vouched_for(bursts: [Burst], at: Size) -> Bool {
  bursts[at].direction is some(:entry) and bursts.get(at + 1)?.direction is some(:exit)
}

// With two taps in its minute, an `in` may mean the second, after an exit on the first.
fn Burst.may_be_marked_second(self, punches: [Minute]) -> Bool {
  @direction is some(:entry) and @size > 1 and punches[@first + 1] == @time
}

// Away from the edges of a person's shifts, a double tap mustn't change how anything else is read.
fn Burst.last_heeded(self, punches: [Minute], shifts: [Span]) -> Minute {
  if @may_reenter(shifts) { punches[@first + @size - 1] } else { @time }
}

// Whether the burst has a second tap that may start a stretch.
fn Burst.may_reenter(self, shifts: [Span]) -> Bool {
  @size > 1 and shifts.any(shift => distance_to_edge(@time, shift) <= reentry_margin)
}

// For each burst, the best plan that starts from its first tap, and the best that starts a stretch
// at its second tap. If that tap is an `in`, its plan may leave it unpaired.
data Plans { fresh: List<Plan?>, reentry: List<Plan?> }

// Nobody goes straight back in away from the edge of a shift, and no stretch ends at a second tap.
spec fn Plans.suit(self, bursts: [Burst], shifts: [Span]) -> Bool {
  if @fresh.size != bursts.size or @reentry.size != bursts.size { return false }
  (every at, burst in bursts {
    if @reentry[at] is not none { is_at_edge(burst.time, shifts) }
  })
    and every at in 1..bursts.size {
      if bursts[at].is_second_tap {
        (if @reentry[at - 1] is some(again) { again.move is :leave_unpaired })
          and if @fresh[at - 1] is some(chosen) { chosen.move is :leave_unpaired }
      }
    }
}

fn Plans.move_at(self, at: Size, is_reentry: Bool) -> Move {
  chosen = (if is_reentry { @reentry[at] } else { @fresh[at] })
    else panic("a move is only chosen if it can be followed")
  chosen.move
}

// Each burst has a place, and a discount on the stretch that it may start.
fn plan(
  punches: [Minute],
  bursts: [Burst],
  places: [Place],
  discounts: [Int],
  expected: Expected,
  settings: Settings,
) -> Plans {
  claim result.suit(bursts, expected.shifts)

  nothing: Plan? = none
  var plans = Plans {
    fresh: List.filled(bursts.size, nothing),
    reentry: List.filled(bursts.size, nothing),
  }

  for at, burst in reverse bursts {
    var best = Plan { move: :leave_unpaired, cost: places[at].alone + plans.cost_from(at + 1) }

    if at + 1 < bursts.size
        and not are_changeover_taps(burst, bursts[at + 1], expected.shifts, settings)
        and plans.after_exit(at + 1, bursts[at + 1]) is some(onward) {
      rest = places[at].as_entry + places[at + 1].as_exit - discounts[at] + onward.cost
      end = bursts[at + 1].time
      if is_vouched_for(bursts, at) {
        best = onward
      } else if burst.direction is not some(:exit)
          and stretch_cost(Span { start: burst.time, end }, expected, settings) is some(cost) {
        if cost + rest <= best.cost { best = Plan { move: onward.move, cost: cost + rest } }
      }

      if burst.may_reenter(expected.shifts) {
        again = stretch_cost(Span { start: punches[burst.first + 1], end }, expected, settings)
        plans.reentry[at] = again.map(cost => Plan { move: onward.move, cost: cost + rest })
      }
    }

    plans.fresh[at] = best
    if burst.direction is some(:entry) {
      may_go_out_first = burst.may_be_marked_second(punches) and burst.may_reenter(expected.shifts)
      plans.reentry[at] = if may_go_out_first { best } else { none }
    }
  }

  plans
}

// The two taps of a changeover aren't a stretch, which would hide that both ends were forgotten.
// Marking the later one as an `out` doesn't change that, unless the earlier is marked too.
fn are_changeover_taps(burst: Burst, next: Burst, shifts: [Span], settings: Settings) -> Bool {
  next.is_second_tap
    or (burst.direction is none
      and next.direction is some(:exit)
      and next.time - burst.time <= settings.double_tap
      and not changeovers_at(burst.time, shifts).is_empty())
}

fn Plans.cost_from(self, at: Size) -> Int {
  if at == @fresh.size { return 0 }
  (@fresh[at] else panic("later bursts are planned first")).cost
}

// The better way to go on once this burst has ended a stretch. Returns none if it can't end one.
fn Plans.after_exit(self, at: Size, burst: Burst) -> Plan? {
  cost = @cost_from(at + 1)
  must_reenter = burst.direction is some(:entry)
  if @reentry[at] is some(again) and (must_reenter or again.cost < cost) {
    return Plan { move: :pair_and_reenter, cost: again.cost }
  }

  if must_reenter { none } else { Plan { move: :pair, cost } }
}

// Whether a stretch is neither too long to believe, nor so short that it could be a double tap.
pub fn is_believable(stretch: Span, expected: Expected, settings: Settings) -> Bool {
  stretch.length() > settings.double_tap and stretch_cost(stretch, expected, settings) is not none
}

// Returns none if the stretch is too long to believe.
fn stretch_cost(stretch: Span, expected: Expected, settings: Settings) -> Int? {
  on_duty = spans.total_within(expected.duties, stretch)

  // Among readings that are otherwise equal, the one that explains more of the roster wins.
  cost = (stretch.length() - on_duty) * cost_per_minute_off_duty - on_duty / 10
  if stretch.length() <= longest_break {
    return cost + (if on_duty > 0 { cost_of_short_stretch } else { cost_of_short_stretch_off_duty })
  }

  if not is_long(stretch.length(), settings) {
    may_be_lunch = on_duty == 0 and stretch.length() <= longest_lunch
    return if may_be_lunch { cost + cost_of_lunch_length_off_duty } else { cost }
  }

  if stretch.length() > settings.longest and not is_rostered(stretch, expected) { return none }
  cost + cost_of_length(stretch, expected, settings)
}

fn cost_of_length(stretch: Span, expected: Expected, settings: Settings) -> Int {
  if not is_long(stretch.length(), settings) or is_rostered(stretch, expected) { return 0 }
  is_overtime =
    expected.duties.any(duty => stretch.length() - stretch.overlap(duty) <= usual_overtime)
  if is_overtime { 0 } else { cost_of_long_stretch }
}

// Somebody else's shift has to match at both ends, or one person's week on call would make any
// stretch in that week believable.
fn is_rostered(stretch: Span, expected: Expected) -> Bool {
  expected.duties.any(duty => duty.start - near <= stretch.start and stretch.end <= duty.end + near)
    or expected.long_shifts.any(
      shift => distance(shift.start, stretch.start) <= near
        and distance(shift.end, stretch.end) <= near
    )
}

fn distance(a: Minute, b: Minute) -> Int { (a - b).abs() }

fn distance_to_edge(time: Minute, span: Span) -> Int {
  min(distance(time, span.start), distance(time, span.end))
}

fn nearest_duty(time: Minute, duties: [Span]) -> Span? {
  duties.min_by(duty => distance_to_edge(time, duty))
}

// Only the closest punch is at a duty's start or end, so an hour's work has an entry and an exit.
fn place_of(bursts: [Burst], at: Size, expected: Expected) -> Place {
  Expected { shifts, duties, .. } = expected
  time = bursts[at].time
  duty = nearest_duty(time, duties) else return :off_duty
  is_start = distance(time, duty.start) <= distance(time, duty.end)
  edge = if is_start { duty.start } else { duty.end }
  gap = distance(time, edge)
  is_closest = (at == 0 or distance(bursts[at - 1].time, edge) > gap)
    and (at + 1 == bursts.size or distance(bursts[at + 1].time, edge) >= gap)
  if gap <= near and is_closest {
    if is_start {
      came_early = at > 0 and nearest_duty(bursts[at - 1].time, duties) == duty
      is_break = (came_early and may_start_break(bursts, at)) or may_go_out(bursts, at, shifts)
      return if is_break { :at_start_or_break } else { :at_start }
    }

    stayed_on = at + 1 < bursts.size and nearest_duty(bursts[at + 1].time, duties) == duty
    is_break = (stayed_on and may_end_break(bursts, at)) or may_come_back(bursts, at, shifts)
    return if is_break { :at_end_or_break } else { :at_end }
  }

  if duties.any(each => each.start <= time < each.end) { :on_duty } else { :off_duty }
}

fn may_start_break(bursts: [Burst], at: Size) -> Bool {
  at + 1 < bursts.size and bursts[at + 1].time - bursts[at].time <= longest_lunch
}

fn may_end_break(bursts: [Burst], at: Size) -> Bool { at > 0 and may_start_break(bursts, at - 1) }

fn missing_half(bursts: [Burst], at: Size, expected: Expected) -> Missing {
  if bursts[at].direction is some(direction) { return direction.lacks }
  time = bursts[at].time
  duty = nearest_duty(time, expected.duties) else return :either
  match place_of(bursts, at, expected) {
    :at_start | :at_start_or_break => {
      margin = if may_start_break(bursts, at) { 0 } else { edge_margin }
      if time <= duty.start + margin and not has_second_tap(bursts, at) { :exit } else { :either }
    }
    :at_end | :at_end_or_break => {
      margin = if may_end_break(bursts, at) { 0 } else { edge_margin }
      if time >= duty.end - margin and not bursts[at].is_second_tap { :entry } else { :either }
    }
    :on_duty | :off_duty => :either
  }
}
