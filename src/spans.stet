// Stretches of time, which may overlap.

// The milliseconds from `start` up to `end`. It's empty unless `start < end`.
pub data Span { start: Int, end: Int }

// How many milliseconds are in at least one of the spans.
pub fn covered_ms(spans: [Span]) -> Int {
  claim result == count_before(spans, Int.max_value())

  ordered = spans.sorted_by(span => span.start)
  var total = 0, reached = Int.min_value()
  for done, span in ordered {
    invariant total == count_before(spans, reached)
    invariant every i in 0..done { ordered[i].end <= max(ordered[i].start, reached) }

    start = max(span.start, reached)
    if start < span.end {
      // The gap before this span adds nothing to the count, and the span adds its length.
      proof count_skips(spans, reached, start)
      proof count_adds(spans, start, span.end)
      total += span.end - start
      reached = span.end
    }
  }

  total
}

spec fn is_covered(spans: [Span], ms: Int) -> Bool {
  any span in spans { span.start <= ms < span.end }
}

// Counts the covered milliseconds before `limit`, one at a time.
pub spec fn count_before(spans: [Span], limit: Int) -> Int {
  decreases max(limit - Int.min_value(), 0)

  if limit <= Int.min_value() { return 0 }
  count_before(spans, limit - 1) + if is_covered(spans, limit - 1) { 1 } else { 0 }
}

proof fn count_skips(spans: [Span], start: Int, end: Int) {
  require start <= end, every ms in start..end { not is_covered(spans, ms) }

  claim count_before(spans, end) == count_before(spans, start)
  decreases end - start

  if start < end { count_skips(spans, start, end - 1) }
}

proof fn count_adds(spans: [Span], start: Int, end: Int) {
  require Int.min_value() <= start <= end, every ms in start..end { is_covered(spans, ms) }

  claim count_before(spans, end) == count_before(spans, start) + end - start
  decreases end - start

  if start < end { count_adds(spans, start, end - 1) }
}

pub proof fn count_is_bounded(spans: [Span], first: Int, last: Int, limit: Int) {
  claim if every span in spans { first <= span.start and span.end <= last } {
    count_before(spans, limit) <= max(min(last, limit) - first, 0)
  }

  decreases max(limit - Int.min_value(), 0)

  if limit > Int.min_value() { count_is_bounded(spans, first, last, limit - 1) }
}
