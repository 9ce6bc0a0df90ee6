import tzdata

fn berlin() -> Zone {
  tzdata.load("Europe/Berlin") else panic("the zone is built in")
}

fn shift(start: Str, end: Str) -> Span {
  began = parse(start, berlin())
  Span { start: began, end: parse_end(end, began, berlin()) }
}

test "the usual spellings of a time are the same minute" {
  text = each(
    "2027-01-04 06:00",
    "2027-01-04 6:00",
    "2027-01-04 6:00:30",
    "2027-01-04T06:00:59",
    "2027-01-04T05:00Z",
    "2027-01-04 06:00+01:00",
  )
  expect exact(parse(text, berlin()), berlin()) == "2027-01-04 06:00"
}

test "a time that's incomplete or impossible is refused" {
  text = each("", "2027-01-04", "06:00", "2027-02-30 06:00", "4/1/2027 06:00", "2027-01-04 6:00 PM")
  expect parse(text, berlin()) fails :malformed
}

test "an end with no date is the next such time" {
  expect shift("2027-01-04 06:00", "14:00").length() == 8 * 60
  expect shift("2027-01-04 22:00", "6:00").length() == 8 * 60
  expect shift("2027-01-04 16:00", each("24:00", "24:00:00")).length() == 8 * 60
  expect shift("2027-01-04 08:00", "08:00").length() == 24 * 60
  expect shift("2027-01-04 08:00", "2027-01-06 08:00").length() == 48 * 60
}

test "a night is an hour shorter or longer when the clocks change" {
  expect shift("2027-03-27 22:00", "06:00").length() == 7 * 60
  expect shift("2027-10-30 22:00", "06:00").length() == 9 * 60
  expect shift("2027-03-28 03:00", "02:30").length() == 23 * 60 + 30
  expect shift("2027-10-31 22:00", "02:30").length() == 4 * 60 + 30
}

test "a time that the clocks skip or repeat isn't guessed" {
  expect parse("2027-03-28 02:30", berlin()) fails :skipped
  expect shift(each("2027-03-27 22:00", "2027-03-28 01:45"), "02:30") fails :skipped
  expect parse("2027-10-31 02:30", berlin()) fails :ambiguous
  text = each("2027-10-31 02:30+02:00", "2027-10-31 02:30+01:00")
  expect exact(parse(text, berlin()), berlin()) == text
}

test "an end that the clocks repeat can have the offset that it's asked for, and isn't guessed" {
  expect shift("2027-10-30 22:00", "02:30") fails :ambiguous
  expect shift("2027-10-30 22:00", "02:30+01:00").length() == 330
  expect shift("2027-10-31 02:30+02:00", "02:15") fails :ambiguous
}

test "a time that was cut off in its minutes is refused" {
  expect parse("2027-01-04 14:3", berlin()) fails :malformed
}

type DayMinutes = Int where 1 <= it <= 22 * 60

test "a time means the same however it's written, and a cut never changes it" (
  delay: DayMinutes,
  length: DayMinutes,
) {
  site = berlin()
  start = parse(each("2027-01-04 12:00", "2027-03-27 12:00", "2027-10-30 12:00"), site) + delay
  end = to_moment(start + length)
  for date in ["", "%F "] {
    for clock in ["%H:%M", "%-H:%M", "%H:%M:59", "%-H:%M:59"] {
      expect parse_end(site.format("{date}{clock}%:z", end), start, site) == start + length
      expect parse_end(Zone.new_utc().format("{date}{clock}Z", end), start, site) == start + length
    }

    whole = site.format("{date}%R", end)
    for size in 0..whole.size {
      expect parse_end(whole[..size], start, site) fails :malformed
    }
  }
}

test "spans and durations read naturally" {
  expect friendly_span(shift("2027-01-04 22:00", "06:00"), berlin()) == "Mon 4 Jan 22:00-06:00"
  expect friendly_span(shift("2027-01-04 08:00", "08:00"), berlin())
    == "Mon 4 Jan 08:00 to Tue 5 Jan 08:00"
  expect [0, 59, 60, 485].map(minutes => duration(minutes)) == ["0m", "59m", "1h 00m", "8h 05m"]
}
