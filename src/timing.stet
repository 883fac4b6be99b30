// Works out a solving time from a play's events.
part timing_rules

import time
import ./play { Event, Kind, Play }
import ./puzzle
import ./spans { Span }

pub data Timing {
  solving_ms: Int,
  hints: Int,

  // The puzzle is finished, no open or pause that matters is missing, and no event is dated before
  // the release.
  is_complete: Bool,
}

// Nothing after the end of the solve counts, and nothing from before the release of the puzzle for
// `date` starts or ends anything.
pub fn of(play: Play, date: time.Date) -> Timing {
  // However many devices were in use, and whatever is dated before the release, the time is no more
  // than passed between the first of the other events and the end.
  spec release = date.start_of_day() - 14h
  claim every first: Int {
    if play.ended_at(release) is some(end) and none_is_before(first, play.events, release.ms()) {
      result.solving_ms <= max(end.ms() - first, 0)
    }
  }

  claim if has_wrong_clock(play, date) or play.is_full() { not result.is_complete }

  released_at = puzzle.release(date)
  of_ordered(in_order(play.events), released_at, play.ended_at(released_at), play.is_full())
}

// Different events never tie, so the order in which they were stored leaves no trace.
fn in_order(events: [Event]) -> List<Event> {
  events.sorted_by(event => (event.device[..], event.at, Int(event.kind)))
}

fn of_ordered(ordered: [Event], release: Moment, ended_at: Moment?, is_full: Bool) -> Timing {
  claim every first: Int {
    if ended_at is some(end) and none_is_before(first, ordered, release.ms()) {
      result.solving_ms <= max(end.ms() - first, 0)
    }
  }

  claim if is_full or any event in ordered { event.at < release } { not result.is_complete }

  end = ended_at?.ms() else Int.max_value()
  var active = List<Span>()
  var is_complete = ended_at is not none and not is_full and ordered.all(it => it.at >= release)
  for events in ordered.chunks_by(event => event.device[..]) {
    invariant every span in active { lies_within(span, ordered, release.ms(), end) }

    stretches = device_stretches(events, release.ms(), end)
    active.extend(stretches.spans)
    if stretches.has_gap { is_complete = false }
  }

  prove every first: Int {
    if none_is_before(first, ordered, release.ms()) {
      spans.count_before(active, Int.max_value()) <= max(end - first, 0)
    }
  } by {
    spans.count_is_bounded(active, first, end, Int.max_value())
  }

  hints = ordered.count(event => event.kind is :hint and event.at.ms() <= end)
  Timing { solving_ms: spans.covered_ms(active), hints, is_complete }
}

// What one device's events of a single millisecond do to its timer. A finish matters only by
// itself, since the solve has ended by then whatever else is there.
fn action_of(instant: [Event]) -> Kind? {
  var kinds = instant.map(event => event.kind)

  // Nothing says which of an open and a pause came first, so they cancel out altogether.
  if kinds.has(:open) and kinds.has(:pause) { kinds.retain(kind => kind is :hint | :finish) }
  [Kind.open, :pause, :hint, :finish].first_where(kind => kinds.has(kind))
}

// An app may stop its timer with a pause, and send the finish up to this much later.
const max_finish_lag_ms = 1000

data Stretches { spans: List<Span> = [], has_gap: Bool = false }

// When one device was in use from `release` to `end`, given its events in order. A stretch that's
// missing its open or its pause isn't guessed at, since a phone that died at breakfast wasn't in
// use all day.
fn device_stretches(events: [Event], release: Int, end: Int) -> Stretches {
  claim every span in result.spans { lies_within(span, events, release, end) }

  var found = Stretches {}, running_since: Int? = none, paused_at: Int? = none
  for instant in events.chunks_by(event => event.at.ms()) {
    invariant if running_since is some(since) {
      release <= since and any event in events { event.at.ms() == since }
    }

    (at, action) = (instant[0].at.ms(), action_of(instant) else continue)
    if at < release { continue }
    match (running_since, action) {
      (some(_), :open) => found.has_gap = true
      (some(start), _) => found.spans.push(Span { start, end: min(at, end) })
      (none, :open) => {}
      (none, :finish) if paused_at is some(paused) and at - paused <= max_finish_lag_ms => {}
      // This goes for the first event after the end too, since its stretch may have begun before.
      (none, _) => found.has_gap = true
    }

    if at >= end { return found }
    if action is :pause { paused_at = at }
    running_since = match action {
      :open => at
      :pause | :finish => none
      :hint => running_since.map(_ => at)
    }
  }

  if running_since is not none { found.has_gap = true }
  found
}
