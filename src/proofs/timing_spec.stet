// The terms that timing.stet's claims use.
part of timing

// Some event is dated before the puzzle's release, at 10:00 UTC on the day before its date.
pub spec fn has_wrong_clock(play: Play, date: time.Date) -> Bool {
  any event in play.events { event.at < date.start_of_day() - 14h }
}

// No event from the release on is before `first`.
spec fn none_is_before(first: Int, events: [Event], release: Int) -> Bool {
  every event in events { event.at.ms() < release or first <= event.at.ms() }
}

// One of these events is dated `at`, which isn't before the release.
spec fn is_event_time(at: Int, events: [Event], release: Int) -> Bool {
  release <= at and any event in events { event.at.ms() == at }
}

// The span begins at one of these events, and lies between `release` and `end`.
spec fn lies_within(span: Span, events: [Event], release: Int, end: Int) -> Bool {
  is_event_time(span.start, events, release) and span.end <= end
}
