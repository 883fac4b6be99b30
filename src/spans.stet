// Stretches of time, which may overlap.

// The milliseconds from `start` up to `end`. It's empty unless `start < end`.
pub data Span { start: Int, end: Int }

// How many milliseconds are in at least one of the spans.
pub fn covered_ms(spans: [Span]) -> Int {
  ordered = spans.sorted_by(span => span.start)
  var total = 0, reached = ordered.first()?.start else return 0
  for span in ordered {
    start = max(span.start, reached)
    if start < span.end {
      total += span.end - start
      reached = span.end
    }
  }

  total
}
