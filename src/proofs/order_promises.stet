// Rule 5 of NOTES.md: the order and repeats of uploads make no difference to a play.
part of timing

// Records the same events in two ways, with any order and any repeats. Nothing calls this:
// `stet prove` shows that it always returns true.
pub fn order_and_repeats_make_no_difference(
  sent: [Event],
  resent: [Event],
  date: time.Date,
  deadline: Moment,
  arrived: Moment,
) -> Bool {
  require every event in sent { resent.has(event) }, every event in resent { sent.has(event) }

  claim result

  window = Window { release: puzzle.release(date), deadline }
  (one, other) = (recorded(sent, window, arrived), recorded(resent, window, arrived))
  if one.shown_finish(window.release) != other.shown_finish(window.release) { return false }
  if one.is_on_time != other.is_on_time { return false }
  if one.is_full() or other.is_full() { return true }
  proof order_is_unique(one.events, other.events)
  of(one, date) == of(other, date)
}

fn recorded(events: [Event], window: Window, arrived: Moment) -> Play {
  claim is_made_of(result, events, window.deadline, arrived)
  claim is_end_of(result.solve_end(window.release), events, window.release)

  var play = Play()
  for event in events { _ = play.record(event, window, arrived) }

  play
}

spec fn is_made_of(play: Play, sent: [Event], deadline: Moment, arrived: Moment) -> Bool {
  has_no_repeats(play.events)
    and every event in play.events { sent.has(event) }
    and (play.is_full() or every event in sent { play.events.has(event) })
    and every event in sent {
      if event.kind is :finish { play.first_finish is some(first) and first <= event.at }
    }
    and if play.first_finish is some(first) {
      any event in sent { event.kind is :finish and event.at == first }
    } else {
      true
    }
    and play.is_on_time == (play.first_finish is some(at) and min(at, arrived) < deadline)
}

// It's the earliest finish that was sent with a date at or after the release, if there's any.
spec fn is_end_of(found: Moment?, sent: [Event], release: Moment) -> Bool {
  every event in sent {
    if event.kind is :finish and release <= event.at { found is some(end) and end <= event.at }
  }
    and if found is some(end) {
      release <= end and any event in sent { event.kind is :finish and event.at == end }
    } else {
      true
    }
}

spec fn has_no_repeats(events: [Event]) -> Bool {
  every j in 0..events.size {
    every i in 0..j { events[i] != events[j] }
  }
}

proof fn order_is_unique(one: [Event], other: [Event]) {
  require has_no_repeats(one), has_no_repeats(other)
  require every event in one { other.has(event) }, every event in other { one.has(event) }

  claim identical(in_order(one), in_order(other))

  same_members_sorted(
    in_order(one),
    in_order(other),
    (a, b) => (a.device[..], a.at, Int(a.kind)) < (b.device[..], b.at, Int(b.kind)),
  )
}
