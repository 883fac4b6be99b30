// What merging an upload has to do. Its times and limits are written out, and aren't the code's.
part of merging

spec fn event_of(sent: SentEvent) -> Event {
  Event { at: sent.at, kind: sent.kind, device: sent.device }
}

// A finish ends the solve unless it's dated before the release, and is on time if it was made or
// arrived before the deadline. Any event is stored, unless the play is full and it's a finish, or
// the receipt says that there was no room.
spec fn is_taken(
  play: Play,
  events: [SentEvent],
  index: Int,
  arrived: Moment,
  refused: [Refusal],
) -> Bool {
  sent = events.get(index) else return false
  is_stored = play.events.has(event_of(sent))
  if sent.kind is not :finish {
    return is_stored or refused.has(Refusal { index, reason: :too_many_events })
  }

  (release, due) = (sent.puzzle.start_of_day() - 14h, sent.puzzle.start_of_day() + 36h)
  (is_stored or play.events.size >= 1000)
    and play.first_finish is some(first)
    and first <= sent.at
    and (sent.at < release or (play.solve_end(release) is some(end) and end <= sent.at))
    and (play.is_on_time or (due <= sent.at and due <= arrived))
}

spec fn is_answered(
  state: State,
  tx: Tx,
  events: [SentEvent],
  index: Int,
  arrived: Moment,
  refused: [Refusal],
) -> Bool {
  sent = events.get(index) else return false
  if state.is_released_by_spec(sent.puzzle, tx.now) {
    is_taken(access.saved_play(state, tx.user_id, sent.puzzle), events, index, arrived, refused)
  } else {
    refused.has(Refusal { index, reason: :unknown_puzzle })
  }
}

spec fn gains_only(before: State, after: State, solver: Str, events: [SentEvent]) -> Bool {
  every date: time.Date {
    adds_only(
      access.saved_play(before, solver, date),
      access.saved_play(after, solver, date),
      events,
      date,
    )
  }
}

spec fn adds_only(before: Play, after: Play, events: [SentEvent], date: time.Date) -> Bool {
  every event in after.events {
    before.events.has(event)
      or any sent in events { sent.puzzle == date and event_of(sent) == event }
  }
}

spec fn is_over_quota(play: Play, events: [SentEvent], refusal: Refusal) -> Bool {
  sent = events.get(refusal.index) else return false
  refusal.reason is :too_many_events and sent.kind is not :finish and play.events.size >= 1000
}

spec fn is_deserved(state: State, tx: Tx, events: [SentEvent], refusal: Refusal) -> Bool {
  sent = events.get(refusal.index) else return false
  if not state.is_released_by_spec(sent.puzzle, tx.now) { return refusal.reason is :unknown_puzzle }
  is_over_quota(access.saved_play(state, tx.user_id, sent.puzzle), events, refusal)
}

// Each of the first `count` events is either listed under its puzzle or refused.
spec fn is_sorted_out(
  state: State,
  now: Moment,
  events: [SentEvent],
  count: Int,
  indexes_by_date: Map<time.Date, List<Int>>,
  refused: [Refusal],
) -> Bool {
  0 <= count <= events.size
    and every date, indexes in indexes_by_date {
      state.is_released_by_spec(date, now)
        and every i in indexes { 0 <= i < count and events[i].puzzle == date }
    }
    and every refusal in refused {
      refusal.reason is :unknown_puzzle
        and 0 <= refusal.index < count
        and not state.is_released_by_spec(events[refusal.index].puzzle, now)
    }
    and every i in 0..count {
      if state.is_released_by_spec(events[i].puzzle, now) {
        indexes_by_date.get(events[i].puzzle) is some(indexes) and indexes.has(i)
      } else {
        refused.has(Refusal { index: i, reason: :unknown_puzzle })
      }
    }
}
