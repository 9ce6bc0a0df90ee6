// One person's long days and close shifts. These tests go by what really happened.
import ./helpers/anns_week { anns_files }
import ./settings { Settings }
import ./spans { Minute, Span, all_time }
import ./timecard { Timecard }

fn ends(stretches: [Span]) -> List<Minute> { stretches.flat_map(each => [each.start, each.end]) }

fn card_of(shifts: [Span], punches: [Minute], settings: Settings = Settings {}) -> Timecard {
  anns_files(shifts, punches).matched(settings).week.people[0].account.card
}

fn on_day(day: Int, start: Int, end: Int) -> Span {
  Span { start: day * 1440 + start, end: day * 1440 + end }
}

type Wobble = Int where -4 <= it <= 4
type ShiftHours = Int where 1 <= it <= 12
type LongestHours = Int where 18 <= it <= 22
type Days = Int where 1 <= it <= 60

// How many halves of the overtime come before the shift.
table Side    | halves: Int {
  stays_on    | 0
  both        | 1
  comes_early | 2
}

// The overtime runs from five hours, for a size of 0, up to all that the longest stretch allows.
data Overtime { size: u8, wobble: Wobble }

fn Overtime.around(self, shift: Span, side: Side, longest: Int) -> Span {
  extra = 300 + (longest - shift.length() - 300) * Int(@size) / 255
  start = shift.start - extra * side.halves / 2 + @wobble
  Span { start, end: start + shift.length() + extra }
}

test "any number of long days are paid as worked" (
  hours: ShiftHours,
  longest: LongestHours,
  side: Side,
  overtime: [Overtime; 3],
  days: Days,
) {
  shifts = List.filled_by(days, day => on_day(day, 0, hours * 60))
  worked = List.filled_by(days, day => overtime[day % 3].around(shifts[day], side, longest * 60))
  expect card_of(shifts, ends(worked), Settings { longest: longest * 60 }).stretches == worked
}

type RunOfDays = Int where 2 <= it <= 9

test "a punch that's forgotten on another day is flagged, and doesn't spoil long days" (
  hours: ShiftHours,
  side: Side,
  overtime: [Overtime; 3],
  days: RunOfDays,
  has_lunch: Bool,
) {
  shifts = List.filled_by(days, day => on_day(day, 0, hours * 60))
  worked = List.filled_by(days, day => overtime[day % 3].around(shifts[day], side, 18 * 60))
  for day in [-2, -1, days, days + 1] {
    other = on_day(day, 0, hours * 60)
    lunch = on_day(day, hours * 30 - 10, hours * 30 + 10)
    due = ends(if has_lunch { spans.outside([other], lunch) } else { [other] })
    for forgotten in due {
      card = card_of(shifts + [other], ends(worked) + due.filter(time => time != forgotten))
      expect card.stretches.filter(stretch => stretch.overlap(other) == 0) == worked
      expect card.unpaired.size == 1
    }
  }
}

type BesideHours = Int where 6 <= it <= 9

// The time at home then looks like long days, apart from a lone punch at each end.
test "a month of the shift before or after one's own isn't taken for long days" (
  hours: BesideHours,
  is_before: Bool,
  wobbles: [Wobble; 3],
) {
  length = hours * 60
  start = if is_before { -length } else { 480 }
  shifts = List.filled_by(30, day => on_day(day, 0, 480))
  worked = List.filled_by(
    30,
    day => on_day(day, start + wobbles[day % 3], start + length + wobbles[day % 2]),
  )
  expect card_of(shifts, ends(worked)).stretches == worked
}

type CloseGap = Int where 0 <= it <= 15
type ShiftMinutes = Int where 20 <= it <= 300

// One of a day's shifts, the gap after it, and how far off each of its punches is.
data Leg { length: ShiftMinutes, gap: CloseGap, arrival: Wobble, departure: Wobble }

// Returns the day's shifts, and the stretches that were worked.
fn close_shifts(day: Int, legs: [Leg]) -> (List<Span>, List<Span>) {
  var shifts = List<Span>(), worked = List<Span>(), start = day * 1440
  for leg in legs {
    shift = Span { start, end: start + leg.length }
    came = max(shift.start + leg.arrival, worked.last()?.end else all_time.start)
    shifts.push(shift)
    worked.push(Span { start: came, end: shift.end + leg.departure })
    start = shift.end + leg.gap
  }

  (shifts, worked)
}

// Each day is tried with shorter shifts too, since that's where one changeover is close to the
// next.
test "close shifts that are each punched in and out are paid as worked" (days: [[Leg; 3]; 2]) {
  for shrink in [1, 4, 8] {
    var shifts = List<Span>(), worked = List<Span>()
    for day, legs in days {
      (due, done) =
        close_shifts(day, legs.map(leg => Leg { ..leg, length: 20 + (leg.length - 20) / shrink }))
      shifts.append(due)
      worked.append(done)
    }

    expect card_of(shifts, ends(worked)).stretches == worked
  }
}

test "going straight back in doesn't hide a forgotten punch, or make a shift seem missed" (
  legs: [Leg; 2],
) {
  (shifts, worked) = close_shifts(0, legs)
  if worked[1].start - worked[0].end > 5 { return }
  for forgotten in [worked[0].start, worked[1].end] {
    week = anns_files(shifts, ends(worked).filter(time => time != forgotten)).matched().week
    expect week.people[0].account.card.unpaired.size == 1
    expect not week.is_missed(0) and not week.is_missed(1)
  }
}

type Delay = Int where 0 <= it <= 5

test "a double tap beside the two punches between close shifts is ignored" (
  legs: [Leg; 3],
  delay: Delay,
) {
  (shifts, worked) = close_shifts(0, legs)
  punches = ends(worked)
  for at, time in punches {
    // A repeat has to be within the double-tap time of its group's first tap, and of no later one.
    is_first = at == 0 or time - punches[at - 1] > 5
    is_last = at + 1 == punches.size or punches[at + 1] - time > 5
    if is_last and (is_first or time + delay - punches[at - 1] <= 5) {
      expect card_of(shifts, punches + [time + delay]).stretches == worked
    }
  }
}

type BreakGap = Int where 1 <= it <= 60
type HalfHours = Int where 1 <= it <= 20
type Extra = Int where -10 <= it <= 300

// The last shift is cut down to what --longest leaves.
test "any number of days that are worked straight through close shifts are paid" (
  earlier: [(HalfHours, BreakGap); 2],
  has_three: Bool,
  last: HalfHours,
  extra: (Extra, Extra),
  longest: LongestHours,
  days: ShiftHours,
) {
  var due = List<(Int, Int)>(), start = 0
  for (halves, gap) in earlier.first_items(if has_three { 2 } else { 1 }) {
    due.push((start, start + halves * 30))
    start += halves * 30 + gap
  }

  for (early, late) in [extra, (extra.0, 0), (0, extra.1), (0, 1)] {
    end = min(start + last * 30, longest * 60 - early - late)
    if end < start + 30 { continue }
    shifts = List
      .filled_by(days, day => (due + [(start, end)]).map(((from, to)) => on_day(day, from, to)))
      .flat_map(day => day)
    worked = List.filled_by(days, day => on_day(day, -early, end + late))
    expect card_of(shifts, ends(worked), Settings { longest: longest * 60 }).stretches == worked
  }
}

type RestHours = Int where 6 <= it <= 12

test "exits that are forgotten on days of close shifts don't pay the night between" (
  halves: (HalfHours, HalfHours),
  gap: BreakGap,
  rest: RestHours,
  days: RunOfDays,
) {
  second = halves.0 * 30 + gap
  end = second + halves.1 * 30
  starts = List.filled_by(days, day => Minute(day * (end + rest * 60)))
  shifts = starts.flat_map(at => [
    Span { start: at, end: at + halves.0 * 30 },
    Span { start: at + second, end: at + end },
  ])
  expect card_of(shifts, starts).unpaired.size == days
}
