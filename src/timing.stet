// Works out a solving time from a play's events.
part proofs/timing_spec, proofs/order_promises

import time
import ./play { Event, Kind, Play }
import ./puzzle { Window }
import ./spans { Span }

pub data Timing {
  solving_ms: Int,
  hints: Int,

  // The puzzle is finished, no open or pause that matters is missing, no event is dated before the
  // release, and the play isn't full, since a full one may have refused events.
  is_complete: Bool,
}

// Nothing after the end of the solve counts, and nothing from before the release of the puzzle for
// `date` starts or ends anything.
pub fn of(play: Play, date: time.Date) -> Timing {
  // However many devices were in use, and whatever is dated before the release, the time is no more
  // than passed between the first of the other events and the end.
  spec release = date.start_of_day() - 14h
  claim every first: Int {
    if play.solve_end(release) is some(end) and none_is_before(first, play.events, release.ms()) {
      result.solving_ms <= max(end.ms() - first, 0)
    }
  }

  claim if has_wrong_clock(play, date) or play.is_full() { not result.is_complete }

  released_at = puzzle.release(date)
  of_ordered(in_order(play.events), released_at, play.solve_end(released_at), play.is_full())
}

// Different events never tie, so the order in which they were stored leaves no trace.
fn in_order(events: [Event]) -> List<Event> {
  events.sorted_by(event => (event.device[..], event.at, Int(event.kind)))
}

fn of_ordered(ordered: [Event], release: Moment, solve_end: Moment?, is_full: Bool) -> Timing {
  claim every first: Int {
    if solve_end is some(end) and none_is_before(first, ordered, release.ms()) {
      result.solving_ms <= max(end.ms() - first, 0)
    }
  }

  claim if is_full or any event in ordered { event.at < release } { not result.is_complete }

  end = solve_end?.ms() else Int.max_value()
  var active = List<Span>()
  var is_complete = solve_end is not none and not is_full and ordered.all(it => it.at >= release)
  for events in ordered.chunks_by(event => event.device[..]) {
    invariant every span in active { lies_within(span, ordered, release.ms(), end) }

    stretches = device_stretches(events, release.ms(), end)
    active.extend(stretches.spans)
    if stretches.has_gap { is_complete = false }
  }

  prove every first: Int {
    if none_is_before(first, ordered, release.ms()) {
      spans.count_before(active, Int.max_value()) <= max(end - first, 0)
    }
  } by {
    spans.count_is_bounded(active, first, end, Int.max_value())
  }

  hints = ordered.count(event => event.kind is :hint and event.at.ms() <= end)
  Timing { solving_ms: spans.covered_ms(active), hints, is_complete }
}

data Stretches { spans: List<Span> = [], has_gap: Bool = false }

// When one device was in use from `release` to `end`, given its events in order. A stretch that's
// missing its open or its pause isn't guessed at, since a phone that died at breakfast wasn't in
// use all day.
fn device_stretches(events: [Event], release: Int, end: Int) -> Stretches {
  claim every span in result.spans { lies_within(span, events, release, end) }

  var found = Stretches {}, timer = Timer.idle
  for step in steps_that_matter(events, release, end) {
    invariant if timer is :running(since) { is_event_time(since, events, release) }

    if timer.misses_event_before(step) {
      found.has_gap = true
    } else if timer is :running(start) {
      found.spans.push(Span { start, end: min(step.at, end) })
    }

    timer = timer.after(step)
  }

  // The last stretch is missing its pause, unless the device was heard from at the end or later.
  if timer is :running(since) and since < end { found.has_gap = true }
  found
}

// What one device did in one millisecond.
data Step { at: Int, kind: Kind }

// A device's steps from `release` on. The first at or after `end` matters too, since its stretch
// may have begun before. Later ones don't.
fn steps_that_matter(events: [Event], release: Int, end: Int) -> List<Step> {
  claim every step in result { is_event_time(step.at, events, release) }

  var steps = List<Step>()
  for tied in events.chunks_by(event => event.at.ms()) {
    step = Step { at: tied[0].at.ms(), kind: deciding_kind(tied) else continue }
    if step.at >= release { steps.push(step) }
    if step.at >= end { break }
  }

  steps
}

// Which of one device's events in a single millisecond decides what its timer does.
fn deciding_kind(tied: [Event]) -> Kind? {
  // Nothing says which of an open and a pause came first, so together they cancel out.
  (opens, pauses) = (has_kind(tied, :open), has_kind(tied, :pause))
  if opens and not pauses { return :open }
  if pauses and not opens { return :pause }

  // A finish ends the solve whatever it ties with, and mustn't hide that a hint lacks its open.
  if has_kind(tied, :hint) { return :hint }
  if has_kind(tied, :finish) { :finish } else { none }
}

fn has_kind(events: [Event], kind: Kind) -> Bool { events.any(event => event.kind == kind) }

// One device's timer. `running` holds the time of its last step, and `paused` that of the pause.
type Timer = idle | running(Int) | paused(Int)

// An app may stop its timer with a pause, and send the finish up to this much later.
const max_finish_lag_ms = 1000

// Whether an open or a pause must have been lost, for this step to come next.
fn Timer.misses_event_before(self, step: Step) -> Bool {
  match self {
    :running(_) => step.kind is :open
    :paused(at) if step.kind is :finish => step.at - at > max_finish_lag_ms
    :paused(_) | :idle => step.kind is not :open
  }
}

fn Timer.after(self, step: Step) -> Timer {
  match step.kind {
    :open => :running(step.at)
    :hint => if self is :running(_) { :running(step.at) } else { self }
    :pause => :paused(step.at)
    :finish => :idle
  }
}
