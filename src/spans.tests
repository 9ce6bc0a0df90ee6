type Small = Int where 0 <= it <= 12

fn small_spans(pairs: [(Small, Small)]) -> List<Span> {
  pairs.map(((start, extra)) => Span { start, end: start + extra + 1 })
}

fn minutes_of(spans: [Span]) -> List<Int> {
  var minutes = List<Int>()
  for minute in 0..30 {
    if spans.any(span => span.start <= minute < span.end) { minutes.push(minute) }
  }

  minutes
}

test "merged spans hold the same minutes, in order and apart" (pairs: List<(Small, Small)>) {
  joined = merged(small_spans(pairs))
  expect minutes_of(joined) == minutes_of(small_spans(pairs))
  expect total(joined) == minutes_of(joined).size
  for at in 1..joined.size { expect joined[at - 1].end < joined[at].start }
}

test "a window splits spans in two" (pairs: List<(Small, Small)>, edges: (Small, Small)) {
  spans = small_spans(pairs)
  window = small_spans([edges])[0]
  expect total(within(spans, window)) == total_within(spans, window)
  expect total(within(spans, window)) + total(outside(spans, window)) == total(spans)
}

test "windows are cut out of a span" {
  windows = [Span { start: 8, end: 12 }, Span { start: 2, end: 4 }]
  expect without([Span { start: 0, end: 10 }], windows)
    == [Span { start: 0, end: 2 }, Span { start: 4, end: 8 }]
}
