import ./helpers/shorthand { minute, minutes, show_minute, show_span, span_list }

// A punch is marked by writing it as "in@6" or "out@14". Shows the stretches, and then the unpaired
// punches with a ? for the half that's missing.
fn reading(roster: Str, punches: Str, long_shifts: Str = "") -> Text {
  shifts = span_list(roster)
  duties = spans.merged(shifts)
  others = span_list(long_shifts)
  var times = List<Minute>(), marks = List<Mark>()
  for word in punches.words() {
    (label, marked) = word.cut('@')
    time = minute(marked else word)
    times.push(time)
    if Direction.all.first_where(each => each.label == label) is some(direction) {
      marks.push(Mark { time, direction })
    }
  }

  card = pair(times, Expected { shifts, duties, long_shifts: others }, Settings {}, marks)
  flagged = card.unpaired.map(punch => match punch.missing {
    :entry => "?-{show_minute(punch.time)}"
    :exit => "{show_minute(punch.time)}-?"
    :either => "{show_minute(punch.time)}?"
  })

  (card.stretches.map(stretch => show_span(stretch)) + flagged).join(" ")
}

test "ordinary days, nights and breaks pair up in order" {
  expect reading("6-14", "") == ""
  expect reading("6-14 30-38", "5:55 14:02 30:10 38") == "5:55-14:02 30:10-38"
  expect reading("22-30", "22 30") == "22-30"
  expect reading("6-14", "6 10 10:30 14") == "6-10 10:30-14"
  expect reading("6-14", "6 6:40") == "6-6:40"
  expect reading("", "9 17 33 41") == "9-17 33-41"
}

test "the first of a double tap counts" {
  expect reading("6-14", "6 6 6:01 14 14:05") == "6-14"
  expect reading("6-14", "6 6:01") == "6-?"
}

test "the double-tap time runs from the first tap, and not from the latest" {
  expect reading("6-14", "6 14 14:04 14:08") == "6-14 14:08?"
  expect reading("6-14", "6 14 14:06") == "6-14 14:06?"
}

test "a slow second tap is flagged, and doesn't cost the shift" {
  expect reading("6-14", "5:52 6 14") == "6-14 5:52?"
  expect reading("6-14", "6 6:08 14") == "6:08-14 6-?"
  expect reading("6-14", "6 14 14:08") == "6-14 14:08?"
}

test "at the edge of one's own shift, clocking out and straight in again isn't a double tap" {
  expect reading("6-14 14-22", "6 14 14:01 22") == "6-14 14:01-22"
  expect reading("6-14", "6 14 14 22") == "6-14 14-22"
  expect reading("6-22 10-14", "6 14 14:01 22") == "6-14 14:01-22"
}

test "away from the edges of one's own shifts, clocking out and straight in is a double tap" {
  expect reading("6-22", "6 14 14:01 22") == "6-14 ?-22"
  expect reading("", "6 14 14:01 22", long_shifts: "2-14 14-26") == "6-14 22?"
}

test "the two taps between back-to-back shifts aren't paired with each other" {
  expect reading("6-14 14-22", "14 14:01") == "14? 14:01?"
  expect reading("6-14 14-22", "14 14") == "14? 14?"
  expect reading("6-14 14-22", "10 10:30 14 14:01 18 18:30") == "10:30-14 14:01-18 10? 18:30?"
}

test "the edge of a shift reaches 30 minutes each way, measured to the first tap" {
  edge = minutes("10 18")[each(0, 1)]
  offset = each(-31, -30, 30, 31)
  first = edge + offset
  shifts = span_list("10-18")
  expected = Expected { shifts, duties: shifts, long_shifts: [] }
  card = pair([edge - 240, first, first + 5, edge + 240], expected, Settings {})
  expect card.stretches.any(stretch => stretch.start == first + 5) == (offset.abs() == 30)
}

test "a second tap counts just between close shifts, with no other punch within the hour" {
  (roster, are_close, gap) = each(
    ("6-14 14-22", true, 0),
    ("6-14 8-20 14-22", true, 0),
    ("6-14 14:01-22", true, 1),
    ("6-14 14:15-22", true, 15),
    ("6-14 14:16-22", false, 16),
    ("6-14:01 14-22", false, 0),
    ("6-14", false, 0),
  )
  offset = each(-31, -30, 0, gap + 30, gap + 31)
  first = 14 * 60 + offset
  second = first + each(0, 1, 5)
  third = each(List<Minute>(), [first + 5])
  is_entry_forgotten = each(false, true)
  distance = each(60, 61, 480)
  others: List<Minute> = [if is_entry_forgotten { first + distance } else { first - distance }]
  shifts = span_list(roster)
  expected = Expected { shifts, duties: spans.merged(shifts), long_shifts: [] }
  card = pair((others + [first, second] + third).sorted(), expected, Settings {})
  counts = are_close and -30 <= offset <= gap + 30 and distance > 60
  expect card.double_taps.filter(tap => tap >= first)
    == if counts { third } else { [second] + third }
}

test "a double tap within the hour only cancels a changeover if it's at a shift's edge itself" {
  expect reading("6-14 14-22", "12:58 13 14 14:01") == reading("6-14 14-22", "12:58 14 14:01")
  expect reading("6-14 14-22", "6 12:30 12:58 13 14 14:01") == "6-12:30 12:58-14 14:01?"
  expect reading("6-14 13-16 14-22", "12:58 14 14:01") == "12:58-14 14:01?"
  expect reading("6-14 13-16 14-22", "12:58 13 14 14:01") == "12:58-14"
}

test "a punch for the far end of a short shift doesn't cancel a changeover" {
  expect reading("13-14 14-22", "12:58 14 14:01") == "12:58-14 14:01?"
  expect reading("13-14 14-22", "12:58 13 14 14:01") == "12:58-14 14:01?"
  expect reading("13-14 14-22", "13:29 14 14:01") == "13:29-14 14:01?"
  expect reading("13-14 14-22", "13:30 14 14:01") == "13:30-14"
  expect reading("12-14 14-22", "12 12:50 13:40 13:41 22") == "12-12:50 13:40-22"
}

test "a double tap at the far end of a short shift isn't a changeover" {
  expect reading("9-9:20 9:25-9:45", "9 9:01 9:45 9:46") == "9-9:45"
}

test "between close shifts, a second tap can start a stretch with a break soon after it" {
  expect reading("8-12 12:05-17", "8 12 12:05 12:45 13:15 17") == "8-12 12:05-12:45 13:15-17"
  expect reading("8-12 12:05-17", "8 11 11:20 12:04 12:07 17") == "8-11 11:20-12:04 12:07-17"
}

test "a flagged tap between close shifts doesn't point away from the shift that it could be for" {
  roster = "8-12 12:10-17"
  expect reading(roster, "12 12:04 17") == "12:04-17 ?-12"
  expect reading(roster, "12:09 12:13 17") == "12:13-17 12:09?"
  expect reading(roster, "8 12:06 12:10") == "8-12:06 12:10-?"
  expect reading(roster, "8 11:58 12") == "8-11:58 12?"
}

test "a double tap in the same group as both punches between close shifts is taken for the entry" {
  expect reading("8-12 12:05-17", "8 12 12:01 12:05 17") == "8-12 12:01-17"
}

test "a forgotten punch doesn't spoil the days after it" {
  expect reading("14-22 30-38", "14 30 38") == "30-38 14-?"
  expect reading("14-22 30-38", "22 30 38") == "30-38 ?-22"
  expect reading("14-22 30-38", "14 22 38") == "14-22 ?-38"
  expect reading("6-14", "6 10 10:30") == "6-10 10:30?"
}

test "a lone punch that could be for a break or for cover has no known direction" {
  expect reading("6-14", "6 12 12:30") == "6-12 12:30?"
  expect reading("6-14", "6 14 14:30") == "6-14 14:30?"
}

test "two forgotten punches aren't a night's work" {
  expect reading("14-22 30-38", "22 30") == "?-22 30-?"
  expect reading("14-22 30-38", "14 30") == "14-? 30-?"
  expect reading("18-22 30-38", "18 30") == "18-? 30-?"
  expect reading("6-14 30-38", "6 38") == "6-? ?-38"
}

test "overtime and an early start don't make the night between them work" {
  expect reading("8-16 32-40", "8 15:30 16 19 29 32:30 33 40") == "8-15:30 16-19 29-32:30 33-40"
}

test "work beside one's own shift is real work" {
  expect reading("14-22", "6 14") == "6-14"
  expect reading("18-30", "6 18") == "6-18"
  expect reading("6-14", "6 22:10") == "6-22:10"
  expect reading("14-22 38-46 62-70", "6 14 30 38 54 62") == "6-14 30-38 54-62"
}

test "long days are believed beside a forgotten punch" {
  expect reading("6-14 30-38", "6 22 30") == "6-22 30-?"
  expect reading("6-14 30-38 54-62", "6 22 30 46 62") == "6-22 30-46 ?-62"
  expect reading("8-16 32-40 56-64 80-88", "5:30 18:30 29 43 53:30 66:30 88")
    == "5:30-18:30 29-43 53:30-66:30 ?-88"
}

test "a forgotten punch doesn't turn other work into long days" {
  roster = "14-22 38-46 62-70 86-94"
  expect reading(roster, "6 14 38 54 62 78 86") == "6-14 54-62 78-86 38-?"
  expect reading(roster, "6 14 30 38 54 62 78") == "6-14 30-38 54-62 78?"
  expect reading("6-14", "6 20 23") == "20-23 6-?"
}

test "a stretch through two shifts is a long day if they're at most an hour apart" {
  expect reading("6-14 15-23", "6 23") == "6-23"
  expect reading("6-14 15:01-23", "6 23") == "6-? ?-23"
  expect reading("6-10 10:30-14 17-21", "6 21") == "6-? ?-21"
  expect reading("6-14 15-24", "6 24") == "6-24"
  expect reading("6-14 15-24", "6 24:01") == "6-? ?-24:01"
}

test "two forgotten exits, or time at home, aren't a long day through close shifts" {
  expect reading("14-18 18:30-22 28-36", "14 28") == "14-? 28-?"
  nights = "21-26 26:30-31 45-50 50:30-55 69-74 74:30-79"
  expect reading(nights, "7 17 31 41 55 65") == "7-17 31-41 55-65"
}

test "long days don't overrule a mark" {
  expect reading("8-14 14:15-21", "out@8 21:01") == "?-8 ?-21:01"
  expect reading("6-14 30-38 54-62", "6 in@22 30 in@46 54 70") == "22-30 46-54 6-? 70?"
}

test "a forgotten punch off the roster doesn't take one from a rostered shift" {
  expect reading("30-38", "22 30 38") == "30-38 22?"
  expect reading("30-38", "14 30 34 34:30 38") == "30-34 34:30-38 14?"
  expect reading("6-14", "14 22 30") == "22-30 ?-14"
}

test "off the roster, a break or a slow second tap isn't taken for the work" {
  expect reading("", "6 11 11:30") == "6-11 11:30?"
  expect reading("", "6 6:08 14") == "6:08-14 6?"
  expect reading("14-22 38-46", "22 30:09 30:17 38") == "22-30:09 30:17-38"
  expect reading("6-14", "6 14 14:30 15") == "6-14 14:30-15"
}

test "on the roster, a long lunch isn't taken for the work" {
  expect reading("8-16", "7:50 12 13:30") == "7:50-12 13:30?"
  expect reading("8-16", "6 12 13:30") == "6-12 13:30?"
  expect reading("8-16", "12 13:30 16:10") == "13:30-16:10 12?"
}

test "off the roster, a long lunch isn't taken for the work" {
  expect reading("", "8 12 13:30") == "8-12 13:30?"
  expect reading("", "12 13:30 17") == "13:30-17 12?"
}

test "a very long stretch is believed only if the roster has one like it" {
  expect reading("", "8 26") == "8-26"
  expect reading("", "8 26:01") == "8? 26:01?"
  expect reading("8-32", "7:50 32:10") == "7:50-32:10"
  expect reading("32-56", "8 32", long_shifts: "8-32 32-56") == "8-32"
  expect reading("6-14 30-38", "6 38", long_shifts: "0-168") == "6-? ?-38"
}

test "an in only starts a stretch, and an out only ends one" {
  expect reading("6-14", "in@6 14") == "6-14"
  expect reading("6-14", "6 out@14") == "6-14"
  expect reading("6-14", "out@6 14") == "?-6 ?-14"
  expect reading("6-14", "6 in@14") == "6-? 14-?"
  expect reading("6-14", "in@6 in@10 out@12 out@14") == "10-12 6-? ?-14"
  expect reading("", "out@9 in@17") == "?-9 17-?"
}

test "an in and then an out are a stretch, however long or short" {
  expect reading("6-14", "in@6 6:01 6:05 out@60") == "6-60"
  expect reading("", "in@9 9 out@9:01") == "9-9:01"
  expect reading("14-22 30-38", "in@22 out@30") == "22-30"
  expect reading("6-14 14-22", "in@14 out@14:01") == "14-14:01"
  expect reading("6-14 14-22", "in@14 14:01 out@22") == "14-22"
}

test "one mark doesn't make a stretch believable, and two don't skip a punch" {
  expect reading("", "in@8 26:01") == "8-? 26:01?"
  expect reading("6-14", "in@6 10 out@14") == "6-10 ?-14"
}

test "a marked punch is never a double tap, and may have double taps of its own" {
  expect reading("9-17", "9 12 in@12:03 17") == "9-12 12:03-17"
  expect reading("9-17", "9 12 in@12:03 12:08 17") == "9-12 12:03-17"
  expect reading("9-17", "9 17 out@17:02") == "9-17 ?-17:02"
  expect reading("6-14", "in@6 6 out@14 14") == "6-14"
  expect reading("6-14", "6 out@14 14:01 22") == "6-14 14:01-22"
}

test "an in marks the second tap of its minute if that one counts" {
  roster = each("6-14", "6-14 14-22")
  expect reading(roster, "6 14 in@14 {each("22", "out@22")}") == "6-14 14-22"
  expect reading(roster, "6 14 in@14") == "6-14 14-?"
  expect reading("6-14", "14 in@14 22") == "14-22"
  expect reading("6-22", "6 14 in@14 22") == "14-22 6-?"
  expect reading("6-14", "6 in@14 14:01 22") == "14-22 6-?"
}

test "one mark leaves the two taps between back-to-back shifts as punches of their own" {
  expect reading("6-14 14-22", "14 out@14:01") == "14? ?-14:01"
  expect reading("6-14 14-22", "in@14 14:01 22") == "14:01-22 14-?"
  expect reading("6-14 14-22", "6 out@14 14:01") == "6-14 14:01?"
}

type Tens = Int where 0 <= it <= 24

// How a day went, in tens of minutes. Each end is from an hour short to three hours over.
data Day { early: Tens, late: Tens, break_place: u8, break_length: Tens }

fn Day.punches(self, shift: Span) -> List<Minute> {
  start = shift.start + 60 - @early * 10
  end = shift.end - 60 + @late * 10
  length = @break_length / 2 * 10
  if length == 0 { return [start, end] }

  // The break has over an hour's work on each side.
  out = start + 70 + (end - start - length - 140) * Int(@break_place) / 255
  [start, out, out + length, end]
}

test "days on one's own shifts with no punch forgotten are read as they were worked" (
  days: [Day; 5],
) {
  shifts = span_list("8-16 32-40 56-64 80-88 104-112")
  var punches = List<Minute>()
  for at, day in days { punches.append(day.punches(shifts[at])) }
  card = pair(punches, Expected { shifts, duties: shifts, long_shifts: [] }, Settings {})
  expect card.stretches == punches.chunks(2).map(ends => Span { start: ends[0], end: ends[1] })
}

type LunchMinutes = Int where 6 <= it <= 120
type HalfDay = Int where 121 <= it <= 360

test "off the roster, half a day beside a lunch is paid, and the lunch isn't" (
  work: HalfDay,
  lunch: LunchMinutes,
  is_entry_forgotten: Bool,
) {
  punches: List<Minute> = if is_entry_forgotten {
    [-lunch, 0, work]
  } else {
    [0, work, work + lunch]
  }

  card = pair(punches, Expected { shifts: [], duties: [], long_shifts: [] }, Settings {})
  expect card.stretches == [Span { start: 0, end: work }]
}

// The groups of taps, where a second tap between two close shifts is one of its own. The shifts are
// over two hours long, so no punch for a far end is within the hour.
fn model_bursts(punches: [Minute], shifts: [Span]) -> List<Burst> {
  gaps = shifts.flat_map(
    first => shifts
      .filter(next => first.end <= next.start <= first.end + 15)
      .map(next => (first.end, next.start))
  )
  edges = shifts.flat_map(shift => [shift.start, shift.end])
  groups = group_taps(punches, 5)
  heeded = groups.flat_map(group => {
    is_by_edge = edges.any(edge => (edge - group.time).abs() <= 30)
    copy punches[group.first..group.first + (if is_by_edge { group.size } else { 1 })]
  })

  var bursts = List<Burst>()
  for group in groups {
    is_alone = heeded.count(time => (time - group.time).abs() <= 60) == group.size
    is_between = gaps.any(((end, start)) => end - 30 <= group.time <= start + 30)
    if group.size > 1 and is_alone and is_between {
      for tap in group.first..group.first + 2 {
        bursts.push(Burst {
          first: tap,
          size: 1,
          time: punches[tap],
          is_second_tap: tap > group.first,
        })
      }
    } else {
      bursts.push(group)
    }
  }

  bursts
}

// The cost of the cheapest reading from this burst on, found by trying them all.
fn least_cost(punches: [Minute], at: Size, is_reentry: Bool, expected: Expected) -> Int? {
  bursts = model_bursts(punches, expected.shifts)
  if at >= bursts.size { return 0 }
  edges = expected.shifts.flat_map(shift => [shift.start, shift.end])
  is_by_edge = edges.any(edge => edge - 30 <= bursts[at].time <= edge + 30)
  if is_reentry and (bursts[at].size == 1 or not is_by_edge) { return none }
  place = place_of(bursts, at, expected)
  var costs = List<Int>()
  if not is_reentry and least_cost(punches, at + 1, false, expected) is some(rest) {
    costs.push(place.alone + rest)
  }

  if at + 1 < bursts.size and not bursts[at + 1].is_second_tap {
    start = punches[bursts[at].first + (if is_reentry { 1 } else { 0 })]
    if stretch_cost(Span { start, end: bursts[at + 1].time }, expected, Settings {}) is some(cost) {
      ends = place.as_entry + place_of(bursts, at + 1, expected).as_exit
      for rest in [
        least_cost(punches, at + 2, false, expected),
        least_cost(punches, at + 1, true, expected),
      ] {
        if rest is some(more) { costs.push(cost + ends + more) }
      }
    }
  }

  costs.min()
}

fn cost_of_card(card: Timecard, punches: [Minute], expected: Expected) -> Int {
  bursts = model_bursts(punches, expected.shifts)

  // In any one minute, an exit comes first and an entry last.
  counted = (
    card.stretches.map(stretch => (stretch.end, 0))
      + card.unpaired.map(punch => (punch.time, 1))
      + card.stretches.map(stretch => (stretch.start, 2))
  ).sorted()
  var cost = 0
  for at, (time, role) in counted {
    last = bursts.count(burst => burst.time <= time) - 1
    is_first_tap = bursts[last].is_second_tap and counted.get(at + 1)?.0 == time
    place = place_of(bursts, if is_first_tap { last - 1 } else { last }, expected)
    cost += [place.as_exit, place.alone, place.as_entry][role]
  }

  for stretch in card.stretches {
    cost += stretch_cost(stretch, expected, Settings {}) else panic("the stretch is too long")
  }

  cost
}

table Wait | length: Int {
  instant  | 0
  moment   | 3
  short    | 30
  half     | 240
  whole    | 480
  night    | 960
  day      | 1440
}

// The cheapest reading and its cost, before any long day is favored.
fn usual_reading(punches: [Minute], expected: Expected, marks: [Mark] = []) -> (Reading, Int) {
  bursts = split_changeovers(group_taps(punches, 5, marks), punches, expected.shifts)
  places = List.filled_by(bursts.size, at => place_of(bursts, at, expected))
  discounts = List.filled(bursts.size, 0)
  evidence = Evidence { punches, bursts, places, expected, settings: Settings {} }
  (cheapest_reading(evidence, discounts), plan(evidence, discounts).cost_from(0))
}

// The only excuse for a dearer reading: it pays a long day, and has no more flags.
fn is_for_long_day(card: Timecard, usual: Reading, duties: [Span]) -> Bool {
  card.unpaired.size <= usual.count(usage => usage.is_flagged)
    and card.stretches.any(stretch => duties.any(duty => {
      (early, late) = (duty.start - stretch.start, stretch.end - duty.end)
      min(early, late) >= -120 and max(early, late) > 0
    }))
}

test "the reading is the cheapest of all, unless a long day overrules it" (waits: List<Wait>) {
  var punches: List<Minute> = [360]
  for wait in waits.first_items(10) { punches.push(punches[punches.size - 1] + wait.length) }
  shifts = span_list("6-10 {each("10", "10:10")}-14 38-46 54-62 94-102")
  expected = Expected { shifts, duties: spans.merged(shifts), long_shifts: [] }
  card = pair(punches, expected, Settings {})
  (usual, cost) = usual_reading(punches, expected)
  least = least_cost(punches, 0, false, expected)
  expect least == cost
  expect least == cost_of_card(card, punches, expected)
    or is_for_long_day(card, usual, expected.duties)
}

type Gap = Wait where it.length > 5

// Tries every way to pair neighbors. With no double taps, a reading is the set of its entries.
test "the reading is the cheapest that obeys the marks, unless a long day overrules it" (
  steps: [(Gap, Direction?); 7],
) {
  var punches = List<Minute>(), marks = List<Mark>(), time = 330
  for (gap, said) in steps {
    time += gap.length
    punches.push(time)
    if said is some(direction) { marks.push(Mark { time, direction }) }
  }

  shifts = span_list("6-10 10-14 38-46 54-62 94-102")
  expected = Expected { shifts, duties: spans.merged(shifts), long_shifts: [] }
  bursts = model_bursts(punches, shifts)
  var costs = Map<List<Span>, Int>()
  for choice in 0..64 {
    entries = List.filled_by(6, at => at).filter(at => (choice >> at) % 2 == 1)
    if entries.any(at => entries.has(at + 1)) { continue }
    var stretches = List<Span>(), cost = 0, is_allowed = true
    for at, (_, said) in steps {
      place = place_of(bursts, at, expected)
      next = steps.get(at + 1)?.1
      is_vouched = said is some(:entry) and next is some(:exit)
      if entries.has(at) {
        stretch = Span { start: punches[at], end: punches[at + 1] }
        stretches.push(stretch)
        believed = stretch_cost(stretch, expected, Settings {})
        if said is some(:exit) or next is some(:entry) or (believed is none and not is_vouched) {
          is_allowed = false
        }

        cost += place.as_entry + (believed else 0)
      } else {
        if is_vouched { is_allowed = false }
        cost += if entries.has(at - 1) { place.as_exit } else { place.alone }
      }
    }

    if is_allowed { costs[stretches] = cost }
  }

  card = pair(punches, expected, Settings {}, marks)
  (usual, _) = usual_reading(punches, expected, marks)
  cheapest = List
    .filled_by(usual.size, at => at)
    .filter(at => usual[at].starts_stretch)
    .map(at => Span { start: punches[at], end: punches[at + 1] })
  expect costs.get(cheapest) == costs.values().min()
  expect costs.get(card.stretches) == costs.values().min()
    or (costs.has(card.stretches) and is_for_long_day(card, usual, expected.duties))
}
