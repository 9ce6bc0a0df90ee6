// Groups each punch with the double taps that follow it.
part of pairing

// The clock can't tell a double tap from going out and straight back in. That's only believed if
// the first tap is this close to the start or the end of one of the person's own shifts.
const reentry_reach = 30

// A punch and the double taps that follow it. `first` is its index among the punches. It's a second
// tap if it was split from the burst before, at a changeover between two shifts. It has a
// direction if the supervisor marked it.
data Burst {
  first: Size,
  size: Size,
  time: Minute,
  is_second_tap: Bool = false,
  direction: Direction? = none,
}

// A marked punch is never a double tap, so it always begins a burst.
fn group_taps(punches: [Minute], window: Size, marks: [Mark] = []) -> List<Burst> {
  require punches.is_sorted()
  claim every burst in result {
    burst.first < punches.size and burst.time == punches[burst.first]
  }

  claim every tap, time in punches {
    any burst in result { burst.first <= tap and time - burst.time <= window }
  }

  // Each burst begins too late to be a double tap of an earlier one, unless a mark came between.
  claim every burst in result {
    every later in result {
      if burst.first < later.first {
        later.time - burst.time > window or is_marked_after(burst.time, later.time, marks)
      }
    }
  }

  var bursts = List<Burst>()
  for first, time in punches {
    invariant every burst in bursts { burst.first < first and burst.time == punches[burst.first] }

    invariant every at, burst in bursts {
      every later in bursts[at + 1..] {
        burst.first < later.first
          and (later.time - burst.time > window or is_marked_after(burst.time, later.time, marks))
      }
    }

    is_new_minute = first == 0 or punches[first - 1] < time
    direction = marks.first_where(mark => is_new_minute and mark.time == time)?.direction
    if direction is none and bursts.last() is some(last) and time - last.time <= window {
      bursts[bursts.size - 1].size += 1
    } else {
      bursts.push(Burst { first, size: 1, time, direction })
    }
  }

  bursts
}

// Whether this burst is an `in` and the next is an `out`, which always makes a stretch.
fn is_vouched_for(bursts: [Burst], at: Size) -> Bool {
  bursts[at].direction is some(:entry) and bursts.get(at + 1)?.direction is some(:exit)
}

// With two taps in its minute, an `in` may mean the second, after an exit on the first.
fn Burst.may_be_marked_second(self, punches: [Minute]) -> Bool {
  @direction is some(:entry) and @size > 1 and punches[@first + 1] == @time
}

// Away from the edges of a person's shifts, a double tap mustn't change how anything else is read.
fn Burst.last_heeded(self, punches: [Minute], shifts: [Span]) -> Minute {
  if @may_reenter(shifts) { punches[@first + @size - 1] } else { @time }
}

// Whether the burst has a second tap that may start a stretch.
fn Burst.may_reenter(self, shifts: [Span]) -> Bool {
  @size > 1 and shifts.any(shift => distance_to_edge(@time, shift) <= reentry_reach)
}
