type Tick = Int where -20 <= it <= 20

test "spans cover as much as a count of each millisecond says" (ends: List<(Tick, Tick)>) {
  spans = ends.map(((start, end)) => Span { start, end })
  var count = 0
  for tick in -20..20 {
    if spans.any(span => span.start <= tick < span.end) { count += 1 }
  }

  expect covered_ms(spans) == count
}
