// Picks the most plausible pairing of one person's punches.
//
// The punches are grouped into bursts, so that a double tap isn't a punch of its own. Every reading
// of the bursts then gets a cost for each odd thing that it asks us to believe. The cheapest is
// chosen, except where a reading with long days overrules it.
//
// An entry is only ever paired with the next burst, so a break is never paid for by skipping over a
// punch. The supervisor's marks rule out the readings that disobey them, and favor none of the
// rest.
part pairing/bursts, pairing/changeovers, pairing/places, pairing/stretch_costs
part pairing/plans, pairing/readings, pairing/long_days, pairing/flags

import ./settings {
  Settings, longest_break, longest_lunch, near, widest_changeover, widest_gap_worked_through,
}
import ./spans { Minute, Span }
import ./timecard { Direction, Mark, Missing, Role, Timecard }

// What the roster leads us to expect of one person.
pub data Expected {
  shifts: [Span],       // their own shifts
  duties: [Span],       // the same, in order, with back-to-back ones joined
  long_shifts: [Span],  // anybody's shifts, as picked by `long_shifts`
}

// Each of the card's double taps comes at most `window` minutes after a punch that counts, so a
// row of taps can't carry the window along.
pub spec fn taps_are_repeats(card: Timecard, window: Int) -> Bool {
  every tap in card.double_taps {
    any first: Minute { card.counts(first) and first <= tap <= first + window }
  }
}

// `punches` has to be sorted. Each mark is at the time of a punch, and no two share a time.
pub fn pair(
  punches: [Minute],
  expected: Expected,
  settings: Settings,
  marks: [Mark] = [],
) -> Timecard {
  claim result.marks == marks
  claim every time: Int { result.shows(time) == punches.count(punch => punch == time) }
  claim taps_are_repeats(result, settings.double_tap)

  Timecard(punches, likeliest_roles(punches, marks, expected, settings), marks)
}

// Whether one of the shifts starts or ends within 30 minutes of this time.
spec fn is_at_edge(time: Int, shifts: [Span]) -> Bool {
  any shift in shifts {
    time - 30 <= shift.start <= time + 30 or time - 30 <= shift.end <= time + 30
  }
}

spec fn is_marked_after(time: Int, until: Int, marks: [Mark]) -> Bool {
  any mark in marks { time < mark.time <= until }
}

fn likeliest_roles(
  punches: [Minute],
  marks: [Mark],
  expected: Expected,
  settings: Settings,
) -> List<Role> {
  require punches.is_sorted()
  claim result.size == punches.size

  // Every punch counts, or is within the double-tap time of one that does.
  claim every tap, time in punches {
    any first in 0..=tap {
      result[first] is not :double_tap and time - punches[first] <= settings.double_tap
    }
  }

  // Nobody goes out and straight back in, except at the edge of one of their own shifts, or if the
  // supervisor has marked a punch since.
  claim every out in 0..punches.size {
    every back in out + 1..punches.size {
      if result[out] is :exit and punches[back] - punches[out] <= settings.double_tap {
        result[back] is :double_tap
          or is_at_edge(punches[out], expected.shifts)
          or is_marked_after(punches[out], punches[back], marks)
      }
    }
  }

  groups = group_taps(punches, settings.double_tap, marks)
  bursts = split_changeovers(groups, punches, expected.shifts)
  places = List.filled_by(bursts.size, at => place_of(bursts, at, expected))
  evidence = Evidence { punches, bursts, places, expected, settings }
  reading = read_with_long_days(evidence)
  var roles = List.filled(punches.size, Role.double_tap)
  for at, burst in bursts {
    invariant every each in bursts[..at] { roles[each.first] is not :double_tap }
    invariant every tap, role in roles {
      if role is :exit {
        any group in groups { tap == group.first }
      }
    }

    invariant every tap, role in roles {
      role is :double_tap or any group in groups {
        tap == group.first or (tap == group.first + 1 and is_at_edge(group.time, expected.shifts))
      }
    }

    usage = reading[at]
    if usage.ends_stretch { roles[burst.first] = :exit }
    tap = if usage.ends_stretch { burst.first + 1 } else { burst.first }
    if usage.starts_stretch { roles[tap] = :entry }
    if usage.is_flagged { roles[tap] = :unpaired(missing_half(evidence, at)) }
  }

  roles
}
