// What it costs to believe that a stretch was worked, by its length and its hours.
part of pairing

const cost_per_minute_off_duty = 2

// Without these, a break or a slow second tap off the roster would read as the work itself.
const cost_of_short_stretch = 1500
const cost_of_short_stretch_off_duty = 7500

// Just enough for six hours of work off the roster to be believed before a long lunch beside them.
const cost_of_lunch_length_off_duty = 600

// Without this, a week of mornings in place of afternoons would read as 16-hour nights.
const cost_of_long_stretch = 7000
const long_stretch = 13 * 60

// One's own shift with this much overtime doesn't count as a long stretch.
const usual_overtime = 6 * 60

// The hours for which someone who comes early and leaves late might be on the clock unusually long.
pub fn long_shifts(shifts: [Span], settings: Settings) -> List<Span> {
  Set.of(shifts.filter(shift => is_long(shift.length() + 2 * near, settings))).keys()
}

// Whether a stretch of this many minutes needs the roster to vouch for it.
fn is_long(minutes: Int, settings: Settings) -> Bool {
  minutes > min(long_stretch, settings.longest)
}

// Whether a stretch is neither too long to believe, nor so short that it could be a double tap.
pub fn is_believable(stretch: Span, expected: Expected, settings: Settings) -> Bool {
  stretch.length() > settings.double_tap and stretch_cost(stretch, expected, settings) is not none
}

// Returns none if the stretch is too long to believe.
fn stretch_cost(stretch: Span, expected: Expected, settings: Settings) -> Int? {
  on_duty = spans.total_within(expected.duties, stretch)

  // Among readings that are otherwise equal, the one that explains more of the roster wins.
  cost = (stretch.length() - on_duty) * cost_per_minute_off_duty - on_duty / 10
  if stretch.length() <= longest_break {
    return cost + (if on_duty > 0 { cost_of_short_stretch } else { cost_of_short_stretch_off_duty })
  }

  if not is_long(stretch.length(), settings) {
    may_be_lunch = on_duty == 0 and stretch.length() <= longest_lunch
    return if may_be_lunch { cost + cost_of_lunch_length_off_duty } else { cost }
  }

  if stretch.length() > settings.longest and not is_rostered(stretch, expected) { return none }
  cost + cost_of_length(stretch, expected, settings)
}

fn cost_of_length(stretch: Span, expected: Expected, settings: Settings) -> Int {
  if not is_long(stretch.length(), settings) or is_rostered(stretch, expected) { return 0 }
  is_overtime =
    expected.duties.any(duty => stretch.length() - stretch.overlap(duty) <= usual_overtime)
  if is_overtime { 0 } else { cost_of_long_stretch }
}

// Somebody else's shift has to match at both ends, or one person's week on call would make any
// stretch in that week believable.
fn is_rostered(stretch: Span, expected: Expected) -> Bool {
  expected.duties.any(duty => duty.start - near <= stretch.start and stretch.end <= duty.end + near)
    or expected.long_shifts.any(
      shift => distance(shift.start, stretch.start) <= near
        and distance(shift.end, stretch.end) <= near
    )
}
