// Day and night workers who trade several shifts running. These tests go by what really happened.
import ./input { Punch, Shift }
import ./settings { Settings }
import ./spans { Span }
import ./timecard { Timecard }
import ./week { Week }
import ./weeks { Files }

table Pattern | day_start: Int | night_start: Int | hours: Int {
  twelves     | 7              | 19               | 12
  elevens     | 7              | 20               | 11
  tens        | 7              | 21               | 10
}

table Rest | after: Int | minutes: Int {
  nothing  | 0          | 0
  early    | 240        | 30
  middle   | 300        | 30
  late     | 420        | 45
}

type Wobble = Int where -10 <= it <= 10

// How somebody works each of their shifts.
data Habit { arrival: Wobble, rest: Rest, departure: Wobble }

fn Habit.stretches(self, shift: Span) -> List<Span> {
  whole = Span { start: shift.start + @arrival, end: shift.end + @departure }
  if @rest is :nothing { return [whole] }
  out = shift.start + @rest.after
  [Span { ..whole, end: out }, Span { ..whole, start: out + @rest.minutes }]
}

// A day worker and a night worker, with what each really worked.
data Pair { files: Files = Files {}, worked: [List<Span>; 2] = [[], []] }

fn Pair.add_day(edit self, pattern: Pattern, habits: [Habit; 2], day: Int, is_traded: Bool) {
  for owner, hour in [pattern.day_start, pattern.night_start] {
    start = day * 1440 + hour * 60
    span = Span { start, end: start + pattern.hours * 60 }
    @files.roster.push(Shift { badge: "{owner}", name: "", post: "ward", span })
    worker = if is_traded { 1 - owner } else { owner }
    for stretch in habits[worker].stretches(span) {
      @worked[worker].push(stretch)
      for time in [stretch.start, stretch.end] {
        @files.punches.push(Punch { badge: "{worker}", time })
      }
    }
  }
}

type Days = Int where 1 <= it <= 5

fn Pair.expect_found(self, swaps: Int) {
  matched = @files.matched()
  expect matched.swaps.size == swaps
  for id, person in matched.week.people {
    expect person.account.card.stretches == @worked[id]
    expect person.account.card.unpaired.is_empty()
  }
}

// Each trade comes after a day that's worked as rostered, and has a day off on either side.
test "fully punched trades of 12-hour days for nights are swaps, and are read as worked" (
  habits: [Habit; 2],
  trades: [Days; 2],
) {
  var pair = Pair {}, day = 0
  for days in trades {
    pair.add_day(:twelves, habits, day, is_traded: false)
    for traded in day + 2..day + 2 + days {
      pair.add_day(:twelves, habits, traded, is_traded: true)
    }

    day += days + 3
  }

  pair.expect_found(trades[0] + trades[1])
}

// On shorter shifts, one of the two may be read rightly alone, and the rule needs flags from both.
test "so are trades of shorter shifts, unless just one of the two has flags" (
  pattern: Pattern,
  habits: [Habit; 2],
  days: Days,
) {
  var pair = Pair {}
  for day in 0..days { pair.add_day(pattern, habits, day, is_traded: true) }
  alone = cards(Week(pair.files.roster, pair.files.punches, Settings {}))
  if alone.count(card => card.unpaired.is_empty()) == 1 {
    expect cards(pair.files.matched().week) == alone
  } else {
    pair.expect_found(days)
  }
}

fn cards(week: Week) -> List<Timecard> { week.people.map(person => person.account.card) }

test "a punch that's forgotten on another day is flagged, and doesn't prevent a trade" {
  pattern = each(Pattern.all)
  habits = [Habit { arrival: -4, rest: each(Rest.nothing, Rest.middle), departure: 3 }; 2]
  days = each(2, 3, 4)
  var pair = Pair {}
  pair.add_day(pattern, habits, each(-2, days + 1), is_traded: false)
  forgotten = pair.files.punches.remove(each(0..pair.files.punches.size))
  for day in 0..days { pair.add_day(pattern, habits, day, is_traded: true) }

  matched = pair.files.matched()
  expect matched.swaps.size == days
  for id, person in matched.week.people {
    card = person.account.card
    expect card.unpaired.size == (if person.badge == forgotten.badge { 1 } else { 0 })
    expect pair.worked[id]
      .filter(span => 0 <= span.start < days * 1440 + 360)
      .all(span => card.stretches.has(span))
  }
}

test "a punch that's forgotten within the traded days leaves both as they read alone" {
  pattern = each(Pattern.all)
  habits = [Habit { arrival: -4, rest: each(Rest.all), departure: each(0, 3) }; 2]
  var pair = Pair {}
  for day in 0..each(2, 3, 4) { pair.add_day(pattern, habits, day, is_traded: true) }
  _ = pair.files.punches.remove(each(0..pair.files.punches.size))
  alone = Week(pair.files.roster, pair.files.punches, Settings {})
  expect cards(pair.files.matched().week) == cards(alone)
}
