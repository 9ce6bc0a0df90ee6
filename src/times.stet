// Reads and writes the site's wall-clock times. Everything else counts real minutes, so a night
// shift has the right length when the clocks change.
import zone { Zone }
import ./spans { Minute, Span }

pub table TimeError | advice: Str {
  malformed         | "isn't a date and time like 2027-01-04 06:00"
  ambiguous         | "happens twice as the clocks go back, so it needs its UTC offset, like +01:00"
  skipped           | "never happens, since the clocks go forward over it"
}

fn to_minute(moment: Moment) -> Minute { moment.ms().floor_div(60_000) }

fn to_moment(minute: Minute) -> Moment { Moment.from_ms(minute * 60_000) }

// An hour of somebody's pay depends on which instant is meant, so this never guesses.
fn only_minute(found: zone.LocalResult) -> Minute {
  match found {
    :unique(moment) => to_minute(moment)
    :ambiguous(_, _) => fail TimeError.ambiguous
    :skipped(_, _) => fail TimeError.skipped
  }
}

fn date_and_time(text: Str) -> zone.ParsedTime? {
  // Otherwise a date alone would read as midnight, and what's left of 14:35 in a file that was cut
  // short as 14:03. Either would be an invented time.
  minutes = try text.cut(':').1
  if minutes.size < 2 or not minutes[1].is_digit() { return none }

  // Spreadsheets drop the hour's leading zero.
  zone.parse_iso8601(text)
    else zone.parse("%F %R", text)
    else zone.parse("%F %T", text)
    else zone.parse("%F %R %z", text)
    else zone.parse("%F %T %z", text)
}

// Reads a date and time, and drops any seconds.
pub fn parse(text: Str, site: Zone) -> Minute {
  parsed = date_and_time(text) else fail TimeError.malformed
  only_minute(parsed.moment_in(site))
}

// Reads the end of a shift. A time with no date means the first such time after the start.
pub fn parse_end(text: Str, start: Minute, site: Zone) -> Minute {
  began = site.to_local(to_moment(start))
  same_day = date_and_time("{began.date} {text}") else return parse(text, site)

  // With an offset, the time comes round every 24 hours, whatever the site's clocks do.
  if same_day.offset is not none {
    return start + 1 + (only_minute(same_day.moment_in(site)) - start - 1).floor_mod(24 * 60)
  }

  wall = same_day.local_time().time
  is_same_day = match same_day.moment_in(site) {
    :unique(last) | :ambiguous(_, last) => to_minute(last) > start
    :skipped(_, _) => (wall.hour, wall.minute) > (began.time.hour, began.time.minute)
  }

  date = began.date.plus_days(if is_same_day { 0 } else { 1 }) else fail TimeError.malformed
  parse("{date} {text}", site)
}

// Adds the offset from UTC to a time that the site's clocks show twice.
fn formatted(pattern: Str, minute: Minute, site: Zone) -> Text {
  moment = to_moment(minute)
  is_ambiguous = site.to_moment(site.to_local(moment)) is :ambiguous(_, _)
  site.format(if is_ambiguous { "{pattern}%:z" } else { "{pattern}" }, moment)
}

// As in "2027-01-04 06:00", which `parse` reads back.
pub fn exact(minute: Minute, site: Zone) -> Text { formatted("%F %R", minute, site) }

// As in "Mon 4 Jan 06:00".
pub fn friendly(minute: Minute, site: Zone) -> Text { formatted("%a %-d %b %R", minute, site) }

pub fn time_of_day(minute: Minute, site: Zone) -> Text { formatted("%R", minute, site) }

// As in "22:00-06:00".
pub fn hours(span: Span, site: Zone) -> Text {
  "{time_of_day(span.start, site)}-{time_of_day(span.end, site)}"
}

// As in "Mon 4 Jan 22:00-06:00". The end has its own date only if it's about a day away or more.
pub fn friendly_span(span: Span, site: Zone) -> Text {
  start = friendly(span.start, site)
  if span.length() >= 23 * 60 { return "{start} to {friendly(span.end, site)}" }
  "{start}-{time_of_day(span.end, site)}"
}

// As in "45m" or "8h 05m".
pub fn duration(minutes: Int) -> Text {
  if minutes < 60 { "{minutes}m" } else { "{minutes / 60}h {(minutes % 60).zero_pad(2)}m" }
}
