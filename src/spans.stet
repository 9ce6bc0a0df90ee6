// Spans of whole minutes, and the arithmetic on lists of them that the rest is built from.

// Minutes since the start of 1970 in UTC. The range holds the years 0 to 9999.
pub type Minute = Int where -5_000_000_000 <= it <= 5_000_000_000

// The minutes from `start` up to, but not including, `end`.
pub data Span { start: Minute, end: Minute } where start < end

pub const all_time = Span { start: -5_000_000_000, end: 5_000_000_000 }

pub fn Span.length(self) -> Int { @end - @start }

pub fn Span.middle(self) -> Minute { @start + @length() / 2 }

pub spec fn Span.has(self, minute: Int) -> Bool { @start <= minute < @end }

// How many of the spans hold this minute.
pub spec fn depth(spans: [Span], minute: Int) -> Int { spans.count(span => span.has(minute)) }

// Returns the number of minutes that are in both.
pub fn Span.overlap(self, other: Span) -> Int {
  max(min(@end, other.end) - max(@start, other.start), 0)
}

pub fn total(spans: [Span]) -> Int { spans.sum(span => span.length()) }

pub fn total_within(spans: [Span], window: Span) -> Int { spans.sum(span => span.overlap(window)) }

// How many of the window's minutes are in at least one of the spans.
pub spec fn minutes_held(spans: [Span], window: Span) -> Int {
  range_list(window.start, window.end).count(minute => depth(spans, minute) > 0)
}

proof fn overlap_by_minute(span: Span, start: Int, end: Int) {
  claim range_list(start, end).count(minute => span.has(minute))
    == max(min(span.end, end) - max(span.start, start), 0)
  decreases end - start

  if start < end { overlap_by_minute(span, start, end - 1) }
}

// Adding up overlaps is the same as going through the window a minute at a time.
proof fn total_by_minute(spans: [Span], window: Span) {
  claim spans.sum(span => span.overlap(window))
    == range_list(window.start, window.end).sum(minute => depth(spans, minute))

  if spans.last() is some(last) {
    earlier = spans[..spans.size - 1]
    total_by_minute(earlier, window)
    overlap_by_minute(last, window.start, window.end)
  }
}

// If `parts` are among the minutes of `whole`, and neither has a minute twice, then the parts'
// total is at most the minutes that the whole holds, and the whole's total is exactly that.
pub proof fn totals_count_minutes(parts: [Span], whole: [Span], window: Span) {
  require every minute: Int { depth(parts, minute) <= depth(whole, minute) <= 1 }
  claim parts.sum(span => span.overlap(window)) <= minutes_held(whole, window)
  claim whole.sum(span => span.overlap(window)) == minutes_held(whole, window)

  total_by_minute(parts, window)
  total_by_minute(whole, window)
}

// Returns the parts of the spans that are inside the window.
pub fn within(spans: [Span], window: Span) -> List<Span> {
  claim every minute: Int {
    depth(result, minute) == if window.has(minute) { depth(spans, minute) } else { 0 }
  }

  var parts = List<Span>()
  for span in spans {
    start = max(span.start, window.start)
    end = min(span.end, window.end)
    if start < end { parts.push(Span { start, end }) }
  }

  parts
}

// Returns the parts of the spans that are outside the window.
pub fn outside(spans: [Span], window: Span) -> List<Span> {
  claim every minute: Int {
    depth(result, minute) == if window.has(minute) { 0 } else { depth(spans, minute) }
  }

  var parts = List<Span>()
  for span in spans {
    if span.start < window.start {
      parts.push(Span { start: span.start, end: min(span.end, window.start) })
    }

    if span.end > window.end {
      parts.push(Span { start: max(span.start, window.end), end: span.end })
    }
  }

  parts
}

// Returns the parts of the spans that are outside all of the windows.
pub fn without(spans: [Span], windows: [Span]) -> List<Span> {
  claim every minute: Int {
    depth(result, minute) == if depth(windows, minute) > 0 { 0 } else { depth(spans, minute) }
  }

  var rest = copy spans
  for window in windows { rest = outside(rest, window) }
  rest
}

// Returns the same minutes in order, with spans that touch or overlap joined into one.
pub fn merged(spans: [Span]) -> List<Span> {
  claim every minute: Int { (depth(result, minute) > 0) == (depth(spans, minute) > 0) }

  var joined = List<Span>()
  in_order = spans.sorted_by(span => span.start)
  for at, span in in_order {
    invariant every minute: Int {
      (depth(joined, minute) > 0) == (depth(in_order[..at], minute) > 0)
    }

    invariant joined.size == 0 or at > 0 and joined[joined.size - 1].start <= in_order[at - 1].start

    if joined.last() is some(last) and span.start <= last.end {
      joined[joined.size - 1] = Span { start: last.start, end: max(last.end, span.end) }
    } else {
      joined.push(span)
    }
  }

  joined
}
