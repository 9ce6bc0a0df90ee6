// Reads and writes the site's wall-clock times. Everything else counts real minutes, so a night
// shift has the right length when the clocks change.
import zone { Zone }
import ./spans { Minute, Span }

pub table TimeError | advice: Str {
  malformed         | "isn't a date and time like 2027-01-04 06:00"
  ambiguous         | "happens twice as the clocks go back, so it needs its UTC offset, like +01:00"
  skipped           | "never happens, since the clocks go forward over it"
}

fn to_minute(moment: Moment) -> Minute { moment.ms().floor_div(60_000) }

fn to_moment(minute: Minute) -> Moment { Moment.from_ms(minute * 60_000) }

// An hour of somebody's pay depends on which instant is meant, so this never guesses.
fn only_minute(found: zone.LocalResult) -> Minute {
  match found {
    :unique(moment) => to_minute(moment)
    :ambiguous(_, _) => fail TimeError.ambiguous
    :skipped(_, _) => fail TimeError.skipped
  }
}

// Reads a date and time, and drops any seconds.
pub fn parse(text: Str, site: Zone) -> Minute {
  // ISO 8601 reads a date alone as midnight, which would be an invented time.
  if not text.has(':') { fail TimeError.malformed }

  // Spreadsheets drop the hour's leading zero.
  parsed = zone.parse_iso8601(text)
    else zone.parse("%F %R", text)
    else zone.parse("%F %T", text)
    else fail TimeError.malformed
  only_minute(parsed.moment_in(site))
}

// Reads the end of a shift. A time with no date means the first such time after the start.
pub fn parse_end(text: Str, start: Minute, site: Zone) -> Minute {
  clock = if text == "24:00" { "00:00" } else { text }
  parsed = zone.parse("%R", clock) else zone.parse("%T", clock) else return parse(text, site)
  wall = parsed.local_time().time
  began = site.to_local(to_moment(start))
  is_same_day = (wall.hour, wall.minute) > (began.time.hour, began.time.minute)
  date = began.date.plus_days(if is_same_day { 0 } else { 1 }) else fail TimeError.malformed
  only_minute(site.to_moment(zone.LocalTime { date, time: wall }))
}

// Adds the offset from UTC to a time that the site's clocks show twice.
fn formatted(pattern: Str, minute: Minute, site: Zone) -> Text {
  moment = to_moment(minute)
  is_ambiguous = site.to_moment(site.to_local(moment)) is :ambiguous(_, _)
  site.format(if is_ambiguous { "{pattern}%:z" } else { "{pattern}" }, moment)
}

// As in "2027-01-04 06:00", which `parse` reads back.
pub fn exact(minute: Minute, site: Zone) -> Text { formatted("%F %R", minute, site) }

// As in "Mon 4 Jan 06:00".
pub fn friendly(minute: Minute, site: Zone) -> Text { formatted("%a %-d %b %R", minute, site) }

pub fn time_of_day(minute: Minute, site: Zone) -> Text { formatted("%R", minute, site) }

// As in "22:00-06:00".
pub fn hours(span: Span, site: Zone) -> Text {
  "{time_of_day(span.start, site)}-{time_of_day(span.end, site)}"
}

// As in "Mon 4 Jan 22:00-06:00". The end has its own date only if it's about a day away or more.
pub fn friendly_span(span: Span, site: Zone) -> Text {
  start = friendly(span.start, site)
  if span.length() >= 23 * 60 { return "{start} to {friendly(span.end, site)}" }
  "{start}-{time_of_day(span.end, site)}"
}

// As in "45m" or "8h 05m".
pub fn duration(minutes: Int) -> Text {
  if minutes < 60 { "{minutes}m" } else { "{minutes / 60}h {(minutes % 60).zero_pad(2)}m" }
}
