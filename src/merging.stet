// Merges well-formed events into their sender's saved plays, in one change.
part proofs/merging_spec

import time
import server/private_rows { Private }
import server/saved_state { Tx }
import ./access
import ./appeals
import ./batch { Refusal, SentEvent }
import ./checks/play_checks
import ./play { Event, Play }
import ./puzzle
import ./state { PlayKey, State, play_key }

// Events are refused one by one, so that a bad one can't hold up a finish in the same batch.
pub fn merge(edit state: State, tx: Tx, events: [SentEvent], arrived: Moment) -> List<Refusal> {
  require arrived <= tx.now

  // Each event takes effect on the solver's saved play, unless the receipt refuses it.
  claim every i in 0..events.size { is_answered(state, tx, events, i, arrived, result) }

  // Nothing is refused without cause, and a finish of a released puzzle never is.
  claim every refusal in result { is_deserved(state, tx, events, refusal) }

  // A play gains nothing but what was sent for its own puzzle.
  claim gains_only(old state, state, tx.user_id, events)

  // What was on time stays so, for everyone.
  claim identical(state.puzzles, old state.puzzles)
  claim every solver: Text, date: time.Date {
    if access.saved_play(old state, solver, date).is_on_time {
      access.saved_play(state, solver, date).is_on_time
    }
  }

  var (indexes_by_date, refused) = sort_out(state, tx, events)
  solver = access.writer_for(tx)
  for date, indexes in indexes_by_date {
    invariant every key: PlayKey {
      identical(state.plays.row(key), (old state).plays.row(key))
        or (key == play_key(tx.user_id, key.2)
          and not _rest.has(key.2)
          and state.puzzles.row(key.2) is not none
          and state.plays.row(key) is some(saved)
          and saved.owner == tx.user_id
          and solver.may_replace((old state).plays.row(key), saved, key.2, tx.now))
    }

    invariant every i in 0..events.size {
      _rest.has(events[i].puzzle) or is_answered(state, tx, events, i, arrived, refused)
    }

    invariant every refusal in refused {
      is_deserved(state, tx, events, refusal) and not _rest.has(events[refusal.index].puzzle)
    }

    invariant gains_only(old state, state, tx.user_id, events)

    save_events(edit state, tx, date, events, indexes, arrived, edit refused)
  }

  // These finishes may have solved the last missed day of the solver's appeal. It's shown as moot
  // either way, but every read of the editors' queue has to pass over it until it's saved as moot.
  appeals.close_if_moot(edit state, tx)
  refused
}

// The indexes of each released puzzle's events, and a refusal for each of the others.
fn sort_out(
  state: State,
  tx: Tx,
  events: [SentEvent],
) -> (Map<time.Date, List<Int>>, List<Refusal>) {
  claim is_sorted_out(state, tx.now, events, events.size, result.0, result.1)

  var indexes_by_date = Map<time.Date, List<Int>>(), refused = List<Refusal>()
  for index, sent in events {
    invariant is_sorted_out(state, tx.now, events, index, indexes_by_date, refused)

    if state.is_released(sent.puzzle, tx.now) {
      indexes_by_date.get_or_insert(sent.puzzle, []).push(index)
    } else {
      refused.push(Refusal { index, reason: :unknown_puzzle })
    }
  }

  (indexes_by_date, refused)
}

// Adds the events at these indexes to the solver's saved play of one puzzle.
fn save_events(
  edit state: State,
  tx: Tx,
  date: time.Date,
  events: [SentEvent],
  indexes: [Int],
  arrived: Moment,
  edit refused: List<Refusal>,
) {
  require arrived <= tx.now
  require every i in indexes { 0 <= i < events.size and events[i].puzzle == date }

  spec key = play_key(tx.user_id, date)
  spec earlier = access.saved_play(old state, tx.user_id, date)
  claim identical(state.puzzles, old state.puzzles)
  claim state.plays.differs_only_at(old state.plays, key)
  claim state.plays.row(key) is some(saved)
    and saved.owner == tx.user_id
    and access.writer_for(tx).may_replace((old state).plays.row(key), saved, date, tx.now)
  claim every i in indexes {
    is_taken(access.saved_play(state, tx.user_id, date), events, i, arrived, refused)
  }

  claim adds_only(earlier, access.saved_play(state, tx.user_id, date), events, date)
  claim every refusal in old refused { refused.has(refusal) }
  claim every refusal in refused {
    (old refused).has(refusal)
      or (indexes.has(refusal.index)
        and is_over_quota(access.saved_play(state, tx.user_id, date), events, refusal))
  }

  solver = access.writer_for(tx)
  var merged = solver.play(state, date)
  for done, index in indexes {
    invariant play_checks.may_follow(earlier, merged, date, tx.now)
    invariant adds_only(earlier, merged, events, date)
    invariant every j in 0..done { is_taken(merged, events, indexes[j], arrived, refused) }
    invariant every refusal in refused {
      (old refused).has(refusal)
        or (indexes.has(refusal.index) and is_over_quota(merged, events, refusal))
    }

    SentEvent { at, kind, device, .. } = events[index]
    event = Event { at, kind, device }
    if not merged.record(event, puzzle.window(date), arrived) {
      refused.push(Refusal { index, reason: :too_many_events })
    }
  }

  spec made = merged
  row = Private(tx.user_id, merged)
  prove identical(solver.open(row), made)
  state.plays.put(play_key(tx.user_id, date), row)
}
