// Day and night workers who trade several shifts running. These tests go by what really happened.
import ./helpers/shorthand
import ./input { Punch, Shift }
import ./settings { Settings }
import ./spans { Span }
import ./timecard { Timecard }
import ./week { Week }
import ./helpers/generated_weeks { Files }

table Pattern | day_start: Int | night_start: Int | hours: Int {
  twelves     | 7              | 19               | 12
  elevens     | 7              | 20               | 11
  tens        | 7              | 21               | 10
}

table Rest | after: Int | minutes: Int {
  nothing  | 0          | 0
  early    | 240        | 30
  middle   | 300        | 30
  late     | 420        | 45
}

type Wobble = Int where -10 <= it <= 10

// How somebody works each of their shifts.
data Habit { arrival: Wobble, rest: Rest, departure: Wobble }

fn Habit.stretches(self, shift: Span) -> List<Span> {
  whole = Span { start: shift.start + @arrival, end: shift.end + @departure }
  if @rest is :nothing { return [whole] }
  out = shift.start + @rest.after
  [Span { ..whole, end: out }, Span { ..whole, start: out + @rest.minutes }]
}

// A day worker and a night worker, with what each really worked.
data Pair { files: Files = Files {}, worked: [List<Span>; 2] = [[], []] }

fn Pair.add_shift(edit self, span: Span, owner: Int, worker: Int, habit: Habit) {
  @files.roster.push(Shift { badge: "{owner}", name: "", post: "ward", span })
  for stretch in habit.stretches(span) {
    @worked[worker].push(stretch)
    for time in [stretch.start, stretch.end] {
      @files.punches.push(Punch { badge: "{worker}", time })
    }
  }
}

fn Pair.add_day(edit self, pattern: Pattern, habits: [Habit; 2], day: Int, is_traded: Bool) {
  for owner, hour in [pattern.day_start, pattern.night_start] {
    start = day * 1440 + hour * 60
    worker = if is_traded { 1 - owner } else { owner }
    @add_shift(Span { start, end: start + pattern.hours * 60 }, owner, worker, habits[worker])
  }
}

type Days = Int where 1 <= it <= 5

fn Pair.expect_found(self, swaps: Int) {
  matched = @files.matched()
  expect matched.swaps.size == swaps
  for id, person in matched.week.people {
    expect person.account.card.stretches == @worked[id]
    expect person.account.card.unpaired.is_empty()
  }
}

// Each trade comes after a day that's worked as rostered, and has a day off on either side.
test "fully punched trades of 12-hour days for nights are swaps, and are read as worked" (
  habits: [Habit; 2],
  trades: [Days; 2],
) {
  var pair = Pair {}, day = 0
  for days in trades {
    pair.add_day(:twelves, habits, day, is_traded: false)
    for traded in day + 2..day + 2 + days {
      pair.add_day(:twelves, habits, traded, is_traded: true)
    }

    day += days + 3
  }

  pair.expect_found(trades[0] + trades[1])
}

// On shorter shifts, one of the two may be read rightly alone, and the rule needs flags from both.
test "fully punched trades of shorter shifts are swaps, unless just one of the two has flags" (
  pattern: Pattern,
  habits: [Habit; 2],
  days: Days,
) {
  var pair = Pair {}
  for day in 0..days { pair.add_day(pattern, habits, day, is_traded: true) }
  alone = cards(Week(pair.files.roster, pair.files.punches, Settings {}))
  if alone.count(card => card.unpaired.is_empty()) == 1 {
    expect cards(pair.files.matched().week) == alone
  } else {
    pair.expect_found(days)
  }
}

fn cards(week: Week) -> List<Timecard> { week.people.map(person => person.account.card) }

test "a punch that's forgotten on another day is flagged, and doesn't prevent a trade" {
  pattern = each(Pattern.all)
  habits = [Habit { arrival: -4, rest: each(Rest.nothing, Rest.middle), departure: 3 }; 2]
  days = each(2, 3, 4)
  var pair = Pair {}
  pair.add_day(pattern, habits, each(-2, days + 1), is_traded: false)
  forgotten = pair.files.punches.remove(each(0..pair.files.punches.size))
  for day in 0..days { pair.add_day(pattern, habits, day, is_traded: true) }

  matched = pair.files.matched()
  expect matched.swaps.size == days
  for id, person in matched.week.people {
    card = person.account.card
    expect card.unpaired.size == (if person.badge == forgotten.badge { 1 } else { 0 })
    expect pair.worked[id]
      .filter(span => 0 <= span.start < days * 1440 + 360)
      .all(span => card.stretches.has(span))
  }
}

test "a punch that's forgotten within the traded days leaves both as they read alone" {
  pattern = each(Pattern.all)
  habits = [Habit { arrival: -4, rest: each(Rest.all), departure: each(0, 3) }; 2]
  var pair = Pair {}
  for day in 0..each(2, 3, 4) { pair.add_day(pattern, habits, day, is_traded: true) }
  _ = pair.files.punches.remove(each(0..pair.files.punches.size))
  alone = Week(pair.files.roster, pair.files.punches, Settings {})
  expect cards(pair.files.matched().week) == cards(alone)
}

// The day worker's hours, and the night worker's, which have a break in the middle.
table Broken | day: Str | night: Str {
  office     | "9-17"   | "19-31"
  early      | "8-16"   | "18-30"
  twelves    | "7-19"   | "19-31"
  tens       | "7-17"   | "21-31"
  eights     | "9-17"   | "22-30"
  short_day  | "10-16"  | "19-31"
}

type BreakMinutes = Int where 30 <= it <= 120

// How far off each end of the day is, and each end of the night's two halves.
type Slips = [(Wobble, Wobble); 3]

fn Pair.add_broken_day(
  edit self,
  hours: Broken,
  rest: Int,
  slips: Slips,
  day: Int,
  is_traded: Bool,
) {
  night = shorthand.span(hours.night)
  halves = spans.outside([night], Span { start: night.middle(), end: night.middle() + rest })
  for at, span in [shorthand.span(hours.day)] + halves {
    owner = min(at, 1)
    @add_shift(
      Span { start: day * 1440 + span.start, end: day * 1440 + span.end },
      owner,
      if is_traded { 1 - owner } else { owner },
      Habit { arrival: slips[at].0, rest: :nothing, departure: slips[at].1 },
    )
  }
}

test "fully punched trades are read as worked if the night's break is on the roster" (
  hours: Broken,
  rest: BreakMinutes,
  slips: [Slips; 7],
) {
  for days in 1..=7 {
    var pair = Pair {}
    pair.add_broken_day(hours, rest, slips[0], -2, is_traded: false)
    for day in 0..days {
      pair.add_broken_day(hours, rest, slips[day], day, is_traded: true)
    }

    pair.expect_found(days)
  }
}

test "a punch that's forgotten on another day doesn't prevent a trade across a rostered break" (
  hours: Broken,
  slips: [Slips; 5],
  is_before: Bool,
) {
  for lost in 0..6 {
    var pair = Pair {}
    pair.add_broken_day(hours, 30, slips[4], if is_before { -2 } else { 5 }, is_traded: false)
    _ = pair.files.punches.remove(lost)
    for day in 0..4 {
      pair.add_broken_day(hours, 30, slips[day], day, is_traded: true)
    }

    people = pair.files.matched().week.people
    expect people.sum(person => person.account.card.unpaired.size) == 1
    for id, person in people {
      expect pair.worked[id]
        .filter(span => 0 <= span.start < 4 * 1440 + 240)
        .all(span => person.account.card.stretches.has(span))
    }
  }
}
