// One person's punches, sorted into stretches of work, double taps and punches with no partner.
// Which punch plays which role is a guess that's made elsewhere. Whatever the guess, the card that
// is built here has just the times that it was given, and obeys the supervisor's marks.
import ./spans { Minute, Span, depth }

// Which half of its pair an unpaired punch lacks.
pub table Missing | label: Str {
  entry           | "entry"
  exit            | "exit"
  either          | "entry or exit"
}

pub type Role = entry | exit | double_tap | unpaired(Missing)

pub data Unpaired { time: Minute, missing: Missing }

pub table Direction | label: Str | lacks: Missing {
  entry             | "in"       | :exit
  exit              | "out"      | :entry
}

// The supervisor's word that the person came or left at this time.
pub data Mark { time: Minute, direction: Direction }

pub type Timecard {
  pub readonly stretches: List<Span> = [],
  pub readonly unpaired: List<Unpaired> = [],
  pub readonly double_taps: List<Minute> = [],
  pub readonly marks: List<Mark> = [],
}
  // Nobody is on the clock twice at once.
  claim every minute: Int { depth(@stretches, minute) <= 1 }
  claim every mark in @marks { is_obeyed(mark, @stretches, @unpaired) }

// An `in` starts a stretch or is flagged as missing its exit, and the other way round for an `out`.
pub spec fn is_obeyed(mark: Mark, stretches: [Span], unpaired: [Unpaired]) -> Bool {
  match mark.direction {
    :entry => stretches.any(stretch => stretch.start == mark.time)
      or unpaired.any(punch => punch.time == mark.time and punch.missing is :exit)
    :exit => stretches.any(stretch => stretch.end == mark.time)
      or unpaired.any(punch => punch.time == mark.time and punch.missing is :entry)
  }
}

fn are_obeyed(marks: [Mark], stretches: [Span], unpaired: [Unpaired]) -> Bool {
  claim if result {
    every mark in marks { is_obeyed(mark, stretches, unpaired) }
  }

  if marks.is_empty() { return true }
  starts = Set.of(stretches.map(stretch => stretch.start))
  ends = Set.of(stretches.map(stretch => stretch.end))
  flags = Set.of(unpaired)
  marks.all(
    mark => (if mark.direction is :entry { starts.has(mark.time) } else { ends.has(mark.time) })
      or flags.has(Unpaired { time: mark.time, missing: mark.direction.lacks })
  )
}

// How many punches at this time the card shows.
spec fn punches_shown(
  stretches: [Span],
  unpaired: [Unpaired],
  double_taps: [Minute],
  time: Int,
) -> Int {
  stretches.count(stretch => stretch.start == time)
    + stretches.count(stretch => stretch.end == time)
    + unpaired.count(punch => punch.time == time)
    + double_taps.count(tap => tap == time)
}

pub spec fn Timecard.shows(self, time: Int) -> Int {
  punches_shown(@stretches, @unpaired, @double_taps, time)
}

spec fn is_counted(stretches: [Span], unpaired: [Unpaired], time: Int) -> Bool {
  (any stretch in stretches { stretch.start == time or stretch.end == time })
    or any punch in unpaired { punch.time == time }
}

proof fn counted_if_shown(stretches: [Span], unpaired: [Unpaired]) {
  claim every time: Int {
    is_counted(stretches, unpaired, time) == (punches_shown(stretches, unpaired, [], time) > 0)
  }
}

// Whether the card has an entry, an exit or a flagged punch at this time.
pub spec fn Timecard.counts(self, time: Int) -> Bool { is_counted(@stretches, @unpaired, time) }

// `roles` has one role for each punch, and its entries and exits take turns and obey the marks.
pub fn Timecard.new(punches: [Minute], roles: [Role], marks: [Mark] = []) -> Timecard {
  require punches.is_sorted() and roles.size == punches.size
  claim result.marks == marks

  // No time is invented, and no punch is lost or used twice.
  claim every time: Int { result.shows(time) == punches.count(punch => punch == time) }

  // A punch is only set aside if its role says so.
  claim every at, time in punches { roles[at] is :double_tap or result.counts(time) }
  claim every tap in result.double_taps {
    any at, time in punches { time == tap and roles[at] is :double_tap }
  }

  var stretches = List<Span>(), unpaired = List<Unpaired>(), double_taps = List<Minute>()
  var entered: Minute? = none
  for at, time in punches {
    invariant every other: Int {
      punches_shown(stretches, unpaired, double_taps, other)
          + (if entered is some(start) and start == other { 1 } else { 0 })
        == punches[..at].count(punch => punch == other)
    }

    invariant every done in 0..at {
      roles[done] is :double_tap
        or entered == punches[done]
        or is_counted(stretches, unpaired, punches[done])
    }

    invariant every stretch in stretches { at > 0 and stretch.end <= punches[at - 1] }
    invariant if entered is some(start) {
      every stretch in stretches { stretch.end <= start }
    }

    match roles[at] {
      :entry => {
        if entered is not none { panic("entries and exits take turns") }
        entered = time
      }
      :exit => {
        start = entered.take() else panic("entries and exits take turns")
        stretches.push(Span { start, end: time })
      }
      :double_tap => double_taps.push(time)
      :unpaired(missing) => unpaired.push(Unpaired { time, missing })
    }
  }

  if entered is not none { panic("every entry has an exit") }
  if not are_obeyed(marks, stretches, unpaired) { panic("no guess overrules a correction") }
  Timecard { stretches, unpaired, double_taps, marks }
}

// The same punches, double taps and marks as the other card, and no flag that it doesn't have.
pub spec fn Timecard.is_rereading_of(self, other: Timecard) -> Bool {
  (every time: Int { @shows(time) == other.shows(time) })
    and (every time: Int { @counts(time) == other.counts(time) })
    and @double_taps == other.double_taps
    and @marks == other.marks
    and @unpaired.size <= other.unpaired.size
    and every flag in @unpaired { other.unpaired.has(flag) }
}

// Takes the flags at these positions in `unpaired` for entries and exits, which pairs the punches
// between two of them the other way round. Returns none if that doesn't make stretches of them all,
// or disobeys a mark.
pub fn Timecard.reread(self, flags: [Size]) -> Timecard? {
  claim if result is some(card) { card.is_rereading_of(self) }

  var ends = @stretches.map(stretch => stretch.start) + @stretches.map(stretch => stretch.end)
  var unpaired = List<Unpaired>()
  for at, punch in @unpaired {
    invariant every time: Int {
      ends.count(end => end == time) + unpaired.count(flag => flag.time == time)
        == punches_shown(@stretches, @unpaired[..at], [], time)
    }

    invariant unpaired.size <= at and every flag in unpaired { @unpaired.has(flag) }

    if flags.has(at) { ends.push(punch.time) } else { unpaired.push(punch) }
  }

  stretches = try in_pairs(ends.sorted())
  if not are_obeyed(@marks, stretches, unpaired) { return none }
  proof counted_if_shown(@stretches, @unpaired)
  proof counted_if_shown(stretches, unpaired)
  prove every time: Int {
    punches_shown(stretches, unpaired, [], time) == punches_shown(@stretches, @unpaired, [], time)
  }

  Timecard { stretches, unpaired, double_taps: @double_taps, marks: @marks }
}

fn in_pairs(times: [Minute]) -> List<Span>? {
  require times.is_sorted()
  claim if result is some(stretches) {
    every time: Int {
      punches_shown(stretches, [], [], time) == times.count(each => each == time)
    }
  }

  claim if result is some(stretches) {
    every minute: Int { depth(stretches, minute) <= 1 }
  }

  var stretches = List<Span>(), at = 0
  while at < times.size {
    invariant at <= times.size and every time: Int {
      punches_shown(stretches, [], [], time) == times[..at].count(each => each == time)
    }

    invariant every stretch in stretches { at > 0 and stretch.end <= times[at - 1] }

    (start, end) = (times[at], try times.get(at + 1))
    if start == end { return none }
    stretches.push(Span { start, end })
    at += 2
  }

  stretches
}

// The time of every punch on the card, in no particular order.
pub fn Timecard.times(self) -> List<Minute> {
  @stretches.map(stretch => stretch.start)
    + @stretches.map(stretch => stretch.end)
    + @unpaired.map(punch => punch.time)
    + @double_taps
}

test "each punch goes where its role says" {
  card = Timecard([360, 361, 840, 1800], [:entry, :double_tap, :exit, :unpaired(:exit)])
  expect card.stretches == [Span { start: 360, end: 840 }]
  expect card.double_taps == [361]
  expect card.unpaired == [Unpaired { time: 1800, missing: :exit }]
}

test "the other reading is refused if it turns a marked punch round" {
  punches: [Minute] = [0, 100, 200, 300]
  roles: [Role] = [:unpaired(:exit), :entry, :exit, :unpaired(:exit)]
  at = each(0..4)
  direction = if at == 2 { Direction.exit } else { Direction.entry }
  card = Timecard(punches, roles, [Mark { time: punches[at], direction }])
  expect (card.reread([0, 1]) is not none) == (at == 0)
}
