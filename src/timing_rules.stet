// Rule 5 of NOTES.md, and the terms that timing.stet's claims use.
part of timing

// Records the same events in two ways, with any order and any repeats. Nothing calls this:
// `stet prove` shows that it always returns true.
pub fn order_and_repeats_make_no_difference(
  sent: [Event],
  resent: [Event],
  deadline: Moment,
  now: Moment,
) -> Bool {
  require every event in sent { resent.has(event) }, every event in resent { sent.has(event) }

  claim result

  (one, other) = (recorded(sent, deadline, now), recorded(resent, deadline, now))
  if one.finished_at != other.finished_at or one.is_on_time != other.is_on_time { return false }
  if one.is_full() or other.is_full() { return true }
  proof order_is_unique(one.events, other.events)
  of(one) == of(other)
}

fn recorded(events: [Event], deadline: Moment, now: Moment) -> Play {
  claim is_made_of(result, events, deadline, now)

  var play = Play()
  for event in events { _ = play.record(event, deadline, now) }

  play
}

spec fn is_made_of(play: Play, sent: [Event], deadline: Moment, now: Moment) -> Bool {
  has_no_repeats(play.events)
    and every event in play.events { sent.has(event) }
    and (play.is_full() or every event in sent { play.events.has(event) })
    and every event in sent {
      if event.kind is :finish { play.finished_at is some(first) and first <= event.at }
    }
    and if play.finished_at is some(first) {
      any event in sent { event.kind is :finish and event.at == first }
    } else {
      true
    }
    and play.is_on_time == (play.finished_at is some(at) and min(at, now) < deadline)
}

spec fn has_no_repeats(events: [Event]) -> Bool {
  every j in 0..events.size {
    every i in 0..j { events[i] != events[j] }
  }
}

proof fn order_is_unique(one: [Event], other: [Event]) {
  require has_no_repeats(one), has_no_repeats(other)
  require every event in one { other.has(event) }, every event in other { one.has(event) }

  claim identical(in_order(one), in_order(other))

  same_members_sorted(
    in_order(one),
    in_order(other),
    (a, b) => (a.device[..], a.at, Int(a.kind)) < (b.device[..], b.at, Int(b.kind)),
  )
}

// Some event is dated before the puzzle's release, at 10:00 UTC on the day before its date.
pub spec fn has_wrong_clock(play: Play, date: time.Date) -> Bool {
  any event in play.events { event.at < date.start_of_day() - 14h }
}

// The span begins at one of these events, and is over by `end`.
spec fn lies_within(span: Span, events: [Event], end: Int) -> Bool {
  span.end <= end and any event in events { event.at.ms() == span.start }
}
