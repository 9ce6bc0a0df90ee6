// Where each of one person's worked minutes is credited. This is the only module that can move a
// minute, so the matching around it can be wrong about which shift it goes to, but can't count it
// twice or lose it.
import ./spans { Span, depth }
import ./timecard { Timecard }

// A shift's position in the week's list of shifts.
pub type ShiftId = Size

pub data Credit { shift: ShiftId, span: Span }

// How many of the credits hold this minute.
pub spec fn times_credited(credits: [Credit], minute: Int) -> Int {
  credits.count(credit => credit.span.has(minute))
}

// The same, for one shift's credits.
pub spec fn times_credited_to(credits: [Credit], shift: Int, minute: Int) -> Int {
  credits.count(credit => credit.shift == shift and credit.span.has(minute))
}

pub type Account {
  pub readonly card: Timecard,
  pub readonly credits: List<Credit>,  // within their shifts' hours
  pub readonly margins: List<Credit>,  // just outside them, so they fill no post
  pub readonly spare: List<Span>,      // worked, and not credited to any shift
}
  // No minute is credited to two shifts.
  claim every minute: Int {
    times_credited(@credits, minute) + times_credited(@margins, minute) <= 1
  }

  // Each worked minute is either credited or spare, and no other minute is.
  claim every minute: Int {
    times_credited(@credits, minute) + times_credited(@margins, minute) + depth(@spare, minute)
      == depth(@card.stretches, minute)
  }

pub fn Account.new(take card: Timecard) -> Account {
  claim result.card == old card and result.credits.is_empty()

  spare = copy card.stretches
  Account { card, credits: [], margins: [], spare }
}

// Credits the spare minutes in the window to the shift, and returns them.
pub fn Account.credit(edit self, shift: ShiftId, window: Span) -> List<Span> {
  claim @card == old @card
  claim @credits == old @credits + result.map(span => Credit { shift, span })
  claim every minute: Int {
    depth(result, minute) == if window.has(minute) { depth(old @spare, minute) } else { 0 }
  }

  parts = spans.within(@spare, window)
  @spare = spans.outside(@spare, window)
  @credits.append(parts.map(span => Credit { shift, span }))
  parts
}

// The same, for several windows.
pub fn Account.credit_each(edit self, shift: ShiftId, windows: [Span]) -> List<Span> {
  claim @card == old @card
  claim @credits == old @credits + result.map(span => Credit { shift, span })
  claim every minute: Int {
    depth(result, minute) == if depth(windows, minute) > 0 { depth(old @spare, minute) } else { 0 }
  }

  var parts = List<Span>()
  for at, window in windows {
    invariant @credits == old @credits + parts.map(span => Credit { shift, span })
    invariant every minute: Int {
      depth(parts, minute)
        == if depth(windows[..at], minute) > 0 { depth(old @spare, minute) } else { 0 }
    }

    parts.append(@credit(shift, window))
  }

  parts
}

// Just the minutes in the ends are no longer spare, and each new margin is in an end for its shift.
pub spec fn Account.has_margins_for(self, before: Account, ends: [Credit]) -> Bool {
  (every minute: Int {
    depth(@spare, minute)
      == if times_credited(ends, minute) > 0 { 0 } else { depth(before.spare, minute) }
  })
    and every shift: Int {
      every minute: Int {
        times_credited_to(ends, shift, minute) > 0
          or times_credited_to(@margins, shift, minute)
            == times_credited_to(before.margins, shift, minute)
      }
    }
}

// Makes the spare minutes in each of the ends a margin of its shift. The first to ask gets them.
pub fn Account.credit_margins(edit self, ends: [Credit]) {
  claim @card == old @card and @credits == old @credits
  claim @has_margins_for(old self, ends)

  for at, end in ends {
    invariant @card == old @card and @credits == old @credits
    invariant @has_margins_for(old self, ends[..at])

    parts = spans.within(@spare, end.span)
    @spare = spans.outside(@spare, end.span)
    @margins.append(parts.map(span => Credit { shift: end.shift, span }))
  }
}

// All of the credited time, with each margin joined to the credit of its shift that it touches.
pub fn Account.credits_with_margins(self) -> List<Credit> {
  claim every shift: Int {
    every minute: Int {
      times_credited_to(result, shift, minute)
        == times_credited_to(@credits, shift, minute) + times_credited_to(@margins, shift, minute)
    }
  }

  var joined = copy @credits
  for done, margin in @margins {
    invariant every shift: Int {
      every minute: Int {
        times_credited_to(joined, shift, minute)
          == times_credited_to(@credits, shift, minute)
            + times_credited_to(@margins[..done], shift, minute)
      }
    }

    if joined.find_where(credit => credit.touches(margin)) is some(at) {
      span = joined[at].span
      joined[at].span = Span {
        start: min(span.start, margin.span.start),
        end: max(span.end, margin.span.end),
      }
    } else {
      joined.push(margin)
    }
  }

  joined
}

fn Credit.touches(self, other: Credit) -> Bool {
  @shift == other.shift and (@span.start == other.span.end or @span.end == other.span.start)
}
