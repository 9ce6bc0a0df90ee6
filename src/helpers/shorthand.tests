// A short way to write times in tests. "06:00" is on the first day, and "30:00" is a day later.
import ../corrections { Action, Correction }
import ../input { Punch, Shift }
import ../matching { Matched }
import ../settings { Settings }
import ../spans { Minute, Span }

pub fn minute(text: Str) -> Minute {
  (hours, minutes) = text.cut(':')
  (hours.to_int() else panic("bad hours")) * 60
    + ((minutes else "0").to_int() else panic("bad minutes"))
}

pub fn minutes(text: Str) -> List<Minute> { text.words().map(word => minute(word)) }

// As in "6-14" or "6:30-14".
pub fn span(text: Str) -> Span {
  (start, some(end)) = text.cut('-') else panic("a span has a dash")
  Span { start: minute(start), end: minute(end) }
}

pub fn span_list(text: Str) -> List<Span> { text.words().map(word => span(word)) }

pub fn show_minute(time: Minute) -> Text {
  if time % 60 == 0 { "{time / 60}" } else { "{time / 60}:{(time % 60).zero_pad(2)}" }
}

pub fn show_span(shown: Span) -> Text { "{show_minute(shown.start)}-{show_minute(shown.end)}" }

fn correction(text: Str, line: Int) -> Correction {
  (badge, time, action) = match text.words().list() {
    [badge, "void", time] => (badge, time, Action.void)
    [badge, "in", time] => (badge, time, Action.mark(:entry))
    [badge, "out", time] => (badge, time, Action.mark(:exit))
    [badge, "took", time, from] => (badge, time, Action.took(from))
    [badge, "no-swap", time] => (badge, time, Action.no_swap)
    else => panic("a correction has a badge, an action and a time")
  }

  Correction { line, badge, action, time: minute(time), reason: "why" }
}

// Each shift is written as "ann gate 6-14", each person's punches as "ann 6 14", and each
// correction as "ann out 14" or "ann took 6 bob".
pub fn reconciled(
  roster: [Str],
  punches: [Str],
  corrections: [Str] = [],
  margin: Size = 0,
) -> Matched {
  shifts = roster.map(line => {
    [badge, post, hours] = line.words().list() else panic("a shift has three words")
    Shift { badge, name: "", post, span: span(hours) }
  })

  var taps = List<Punch>()
  for line in punches {
    (badge, some(times)) = line.cut(' ') else panic("punches follow a badge")
    for time in minutes(times) { taps.push(Punch { badge, time }) }
  }

  corrected = List.filled_by(corrections.size, at => correction(corrections[at], at + 2))
  matching.reconcile(shifts, taps, Settings { margin }, corrected)
}

// Each credit is shown as "ann 6-14 for bob gate", and spare time as "ann 14-15 spare".
pub fn credits(matched: Matched) -> List<Text> {
  week = matched.week
  var lines = List<Text>()
  for person in week.people {
    for credit in person.account.credits {
      slot = week.slots[credit.shift]
      owner = week.people[slot.owner].badge
      lines.push("{person.badge} {show_span(credit.span)} for {owner} {slot.post}")
    }

    for spare in person.account.spare { lines.push("{person.badge} {show_span(spare)} spare") }
  }

  lines
}
