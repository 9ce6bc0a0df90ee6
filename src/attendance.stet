// What a timecard says about whether someone was there for a shift. An unpaired punch earns no
// minutes, but it does mean that we can't say that they were away.
import ./settings { near }
import ./spans { Minute, Span, all_time, depth }
import ./timecard { Timecard, Unpaired }

// An unpaired punch, and the time in which its partner could have been missed. That runs to the
// next punch, back to the previous one, or both.
pub data Doubt { punch: Unpaired, window: Span }

// Whether the lone punch's partner could be on the far side of this minute: that's the side on
// which it's missing, and no punch that counts comes in between.
pub spec fn reaches(card: Timecard, lone: Unpaired, minute: Int) -> Bool {
  if minute >= lone.time {
    lone.missing is not :entry
      and every time: Minute { not (lone.time < time <= minute and card.counts(time)) }
  } else {
    lone.missing is not :exit
      and every time: Minute { not (minute < time < lone.time and card.counts(time)) }
  }
}

// Whether a missing punch leaves this minute of the shift unknown. The lone punch is within two
// hours of the shift, or it and the whole shift fit in the longest stretch.
pub spec fn is_in_doubt(card: Timecard, shift: Span, longest: Int, minute: Int) -> Bool {
  shift.has(minute) and any lone in card.unpaired {
    reaches(card, lone, minute)
      and (shift.start - 120 <= lone.time <= shift.end + 120
        or max(shift.end, lone.time) - min(shift.start, lone.time) <= longest)
  }
}

// Each of the card's lone punches has a doubt, whose window is the minutes that it reaches.
pub spec fn are_doubts_of(doubts: [Doubt], card: Timecard) -> Bool {
  doubts.size == card.unpaired.size and every at, doubt in doubts {
    doubt.punch == card.unpaired[at] and every minute in all_time.start..all_time.end {
      doubt.window.has(minute) == reaches(card, doubt.punch, minute)
    }
  }
}

// `unknown` has all of the shift's minutes that are in doubt, and none that no lone punch reaches.
pub spec fn marks_doubt(unknown: [Span], card: Timecard, shift: Span, longest: Int) -> Bool {
  (every minute: Int {
    if is_in_doubt(card, shift, longest, minute) { depth(unknown, minute) > 0 }
  })
    and every minute: Int {
      if depth(unknown, minute) > 0 {
        shift.has(minute) and any lone in card.unpaired { reaches(card, lone, minute) }
      }
    }
}

pub fn doubts(card: Timecard) -> List<Doubt> {
  claim are_doubts_of(result, card)

  times = card.stretches.map(stretch => stretch.start)
    + card.stretches.map(stretch => stretch.end)
    + card.unpaired.map(punch => punch.time)
  prove every time: Minute { times.has(time) == card.counts(time) }
  card.unpaired.map(punch => Doubt { punch, window: window_of(punch, times) })
}

fn window_of(punch: Unpaired, times: [Minute]) -> Span {
  previous = times.filter(time => time < punch.time).max() else all_time.start
  next = times.filter(time => time > punch.time).min() else all_time.end
  match punch.missing {
    :exit => Span { start: punch.time, end: next }
    :entry => Span { start: previous, end: punch.time }
    :either => Span { start: previous, end: next }
  }
}

pub fn Doubt.is_near(self, span: Span) -> Bool {
  span.start - near <= @punch.time <= span.end + near
}

// The parts of a duty that an unpaired punch in or near it leaves unknown.
pub fn probably_worked(doubts: [Doubt], duty: Span) -> List<Span> {
  claim every minute: Int {
    (depth(result, minute) > 0)
      == (duty.has(minute) and any doubt in doubts {
        doubt.window.has(minute) and duty.start - 120 <= doubt.punch.time <= duty.end + 120
      })
  }

  spans.within(doubts.filter(doubt => doubt.is_near(duty)).map(doubt => doubt.window), duty)
}

// The same for one of the duty's shifts. A punch further off counts too if one working day could
// hold it and the whole shift, as with overtime or a double shift.
pub fn possibly_worked(doubts: [Doubt], shift: Span, duty: Span, longest: Size) -> List<Span> {
  claim every card: Timecard {
    if are_doubts_of(doubts, card) and duty.start <= shift.start and shift.end <= duty.end {
      marks_doubt(result, card, shift, longest)
    }
  }

  same_day = doubts.filter(
    doubt => doubt.is_near(duty)
      or max(shift.end, doubt.punch.time) - min(shift.start, doubt.punch.time) <= longest
  )
  spans.within(same_day.map(doubt => doubt.window), shift)
}

// The parts of a shift for which the person is known to have been away, in order.
pub fn absences(shift: Span, stretches: [Span], unknown: [Span]) -> List<Span> {
  claim every minute: Int {
    (depth(result, minute) > 0)
      == (shift.has(minute) and depth(stretches, minute) == 0 and depth(unknown, minute) == 0)
  }

  spans.merged(spans.without(spans.without([shift], stretches), unknown))
}

// Whether the person never came for this shift. Work that spills into it from beside it doesn't
// count as coming, unless it fills a quarter of the shift.
pub fn is_missed(shift: Span, stretches: [Span], unknown: [Span]) -> Bool {
  spans.total_within(stretches, shift) * 4 < shift.length()
    and stretches.all(stretch => stretch.overlap(shift) * 2 <= stretch.length())
    and unknown.all(span => span.overlap(shift) == 0)
}
