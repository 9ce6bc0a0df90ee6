// A short way to write times in tests. "06:00" is on the first day, and "30:00" is a day later.
import ./spans { Minute, Span }

pub fn minute(text: Str) -> Minute {
  (hours, minutes) = text.cut(':')
  (hours.to_int() else panic("bad hours")) * 60
    + ((minutes else "0").to_int() else panic("bad minutes"))
}

pub fn minutes(text: Str) -> List<Minute> { text.words().map(word => minute(word)) }

// As in "6-14" or "6:30-14".
pub fn span(text: Str) -> Span {
  (start, some(end)) = text.cut('-') else panic("a span has a dash")
  Span { start: minute(start), end: minute(end) }
}

pub fn span_list(text: Str) -> List<Span> { text.words().map(word => span(word)) }

pub fn show_minute(time: Minute) -> Text {
  if time % 60 == 0 { "{time / 60}" } else { "{time / 60}:{(time % 60).zero_pad(2)}" }
}

pub fn show_span(shown: Span) -> Text { "{show_minute(shown.start)}-{show_minute(shown.end)}" }
