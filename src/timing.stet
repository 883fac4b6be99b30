// Works out a solving time from a play's events.
import ./play { Event, Play }
import ./spans { Span }

pub data Timing {
  solving_ms: Int,
  hints: Int,
  is_complete: Bool,  // The puzzle is finished, and no open or pause that matters is missing.
}

// Nothing after the first finish counts.
pub fn of(play: Play) -> Timing {
  end = play.finished_at?.ms() else Int.max_value()
  ordered = play.events.sorted_by(event => (event.device[..], event.at))
  var active = List<Span>(), is_complete = play.finished_at is not none and not play.is_full()
  for events in ordered.chunks_by(event => event.device[..]) {
    stretches = device_stretches(events, end)
    active.extend(stretches.spans)
    if stretches.has_gap { is_complete = false }
  }

  hints = play.events.count(event => event.kind is :hint and event.at.ms() <= end)
  Timing { solving_ms: spans.covered_ms(active), hints, is_complete }
}

// What one device's events of a single millisecond do to its timer.
type Action = start | stop | hint | blink

fn action_of(instant: [Event]) -> Action {
  kinds = instant.map(event => event.kind)
  if kinds.has(:open) {
    // Nothing says which of an open and a pause came first. Either way, the timer ends as it began.
    return if kinds.has(:pause) { :blink } else { :start }
  }

  if kinds.has(:pause) or kinds.has(:finish) { :stop } else { :hint }
}

data Stretches { spans: List<Span> = [], has_gap: Bool = false }

// When one device was in use before `end`, given its events in order. A stretch that's missing its
// open or its pause isn't guessed at, since a phone that died at breakfast wasn't in use all day.
fn device_stretches(events: [Event], end: Int) -> Stretches {
  var found = Stretches {}, running_since: Int? = none
  for instant in events.chunks_by(event => event.at.ms()) {
    (at, action) = (instant[0].at.ms(), action_of(instant))
    match (running_since, action) {
      (some(_), :start) => found.has_gap = true
      (some(start), :stop | :hint | :blink) => found.spans.push(Span { start, end: min(at, end) })
      (none, :stop | :hint) => if at <= end { found.has_gap = true }
      (none, :start | :blink) => {}
    }

    if at >= end { return found }
    running_since = match action {
      :start => at
      :stop => none
      :hint | :blink => running_since.map(_ => at)
    }
  }

  if running_since is not none { found.has_gap = true }
  found
}
