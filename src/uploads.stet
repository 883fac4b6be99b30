// The route that apps post their events to.
part upload_rules

import error
import json { Json }
import time
import server/http { SignedIn }
import server/private_rows { Private }
import server/saved_state { Tx }
import server/slots
import server/verbs { Verbs }
import ./access
import ./appeals
import ./play { Device, Event, Kind, Play }
import ./checks/play_checks
import ./puzzle
import ./state { database, max_plays_per_change, PlayKey, State, play_key }

const max_batch_size = 500

pub fn add_routes(edit router: http.Router<Text>) {
  // The time limit is the usual one. But a route that sets its own may run far more requests at
  // once, so uploads that wait for their turn don't keep the next from noting when it arrived.
  options = http.Options { max_body: 256 << 10, time_limit: 30s }
  router.with(options, group => group.write("POST /events", upload))
}

// An offset can push a time out of the years 0 to 9999, and it then couldn't be written back.
pub type EventTime = Moment
  where time.min_millis <= it.ms() <= time.max_millis, "must be in the years 0 to 9999"

pub data SentEvent is Json { puzzle: time.Date, device: Device, kind: Kind, at: EventTime }
type SentEvents = List<SentEvent> where it.size <= max_batch_size, "can have at most 500 events"
data WellFormed is Json { events: SentEvents }

pub type Reason = malformed | unknown_puzzle | too_many_events
pub data Refusal { index: Int, reason: Reason, message: Text? = none }
data Receipt is Json { accepted: Int, refused: List<Refusal> }

// A solver's uploads take turns, so that each solver has one place in the store's queue.
fn upload(caller: SignedIn<Text>, body: http.Body, strict: http.Later<WellFormed>) -> Receipt {
  // An app stops sending what a receipt accepts, so the only receipt is that of a save.
  claim if succeeds {
    any save_batch(_, _, _) returned receipt { receipt == result }
  }

  arrived = Clock.now()  // The whole body is here, and nothing has waited yet.
  batch = read_batch(body.bytes) catch e {
    _ = strict.read()  // It fails too, and words the 400 as every other route's is.
    fail e
  }

  slots.run_when_free(
    "uploads by {caller.id}",
    () => 1,
    20s,
    () => save_batch(caller, batch, arrived),
  ) else fail error.new(429, code: "busy")
}

// The well-formed events, the index that each was sent at, and a refusal for each of the others.
data Batch { events: List<SentEvent> = [], indexes: List<Int> = [], malformed: List<Refusal> = [] }

// Fails only for what's wrong outside the events, so even a repeated name is left to its own event.
fn read_batch(body: [u8]) -> Batch {
  options = json.Options { from_request: true, allow_duplicates: true, keep_deeper_raw: true }
  doc = json.parse_with(body, options)
  if doc.root().entries().count() != 1 { fail doc.root().error("must hold only events") }

  var batch = Batch {}
  for index, item in doc.at("events").list(max_items: max_batch_size, item => item) {
    sent = item.decode_strict<SentEvent>() catch e {
      batch.malformed.push(Refusal { index, reason: :malformed, message: "{e.path}: {e.reason}" })
      continue
    }

    batch.events.push(sent)
    batch.indexes.push(index)
  }

  batch
}

// Others can write between the pieces. If one fails, the earlier ones stay saved, and it's harmless
// to send them again.
fn save_batch(caller: SignedIn<Text>, batch: Batch, arrived: Moment) -> Receipt {
  var refused = List<Refusal>(), first = 0
  while first < batch.events.size {
    piece = first_piece(batch.events[first..])
    refusals = database.change(caller, (state, tx) => {
      merge(edit state, tx, piece, min(arrived, tx.now))  // The clock may have been set back since.
    })

    for refusal in refusals {
      refused.push(Refusal { ..refusal, index: batch.indexes[first + refusal.index] })
    }

    first += piece.size
  }

  Receipt {
    accepted: batch.events.size - refused.size,
    refused: (refused + batch.malformed).sorted_by(refusal => refusal.index),
  }
}

// As many of the first events as one change can take, which is usually all of them.
fn first_piece(events: [SentEvent]) -> [SentEvent] {
  var dates = Set<time.Date>()
  for index, sent in events {
    dates.add(sent.puzzle)
    if dates.size > max_plays_per_change { return events[..index] }
  }

  events
}

// Events are refused one by one, so that a bad one can't hold up a finish in the same batch.
pub fn merge(edit state: State, tx: Tx, events: [SentEvent], arrived: Moment) -> List<Refusal> {
  require arrived <= tx.now

  // Each event takes effect on the solver's saved play, unless the receipt refuses it.
  claim every i in 0..events.size { is_answered(state, tx, events, i, arrived, result) }

  // Nothing is refused without cause, and a finish of a released puzzle never is.
  claim every refusal in result { is_deserved(state, tx, events, refusal) }

  // A play gains nothing but what was sent for its own puzzle.
  claim gains_only(old state, state, tx.user_id, events)

  // What was on time stays so, for everyone.
  claim identical(state.puzzles, old state.puzzles)
  claim every solver: Text, date: time.Date {
    if access.saved_play(old state, solver, date).is_on_time {
      access.saved_play(state, solver, date).is_on_time
    }
  }

  var (indexes_by_date, refused) = sort_out(state, tx, events)
  solver = access.writer_for(tx)
  for date, indexes in indexes_by_date {
    invariant every key: PlayKey {
      identical(state.plays.row(key), (old state).plays.row(key))
        or (key == play_key(tx.user_id, key.2)
          and not _rest.has(key.2)
          and state.puzzles.row(key.2) is not none
          and state.plays.row(key) is some(saved)
          and saved.owner == tx.user_id
          and solver.may_replace((old state).plays.row(key), saved, key.2, tx.now))
    }

    invariant every i in 0..events.size {
      _rest.has(events[i].puzzle) or is_answered(state, tx, events, i, arrived, refused)
    }

    invariant every refusal in refused {
      is_deserved(state, tx, events, refusal) and not _rest.has(events[refusal.index].puzzle)
    }

    invariant gains_only(old state, state, tx.user_id, events)

    save_events(edit state, tx, date, events, indexes, arrived, edit refused)
  }

  appeals.close_if_moot(edit state, tx)
  refused
}

// The indexes of each released puzzle's events, and a refusal for each of the others.
fn sort_out(
  state: State,
  tx: Tx,
  events: [SentEvent],
) -> (Map<time.Date, List<Int>>, List<Refusal>) {
  claim is_sorted_out(state, tx.now, events, events.size, result.0, result.1)

  var indexes_by_date = Map<time.Date, List<Int>>(), refused = List<Refusal>()
  for index, sent in events {
    invariant is_sorted_out(state, tx.now, events, index, indexes_by_date, refused)

    if state.is_released(sent.puzzle, tx.now) {
      indexes_by_date.get_or_insert(sent.puzzle, []).push(index)
    } else {
      refused.push(Refusal { index, reason: :unknown_puzzle })
    }
  }

  (indexes_by_date, refused)
}

// Adds the events at these indexes to the solver's saved play of one puzzle.
fn save_events(
  edit state: State,
  tx: Tx,
  date: time.Date,
  events: [SentEvent],
  indexes: [Int],
  arrived: Moment,
  edit refused: List<Refusal>,
) {
  require arrived <= tx.now
  require every i in indexes { 0 <= i < events.size and events[i].puzzle == date }

  spec key = play_key(tx.user_id, date)
  spec earlier = access.saved_play(old state, tx.user_id, date)
  claim identical(state.puzzles, old state.puzzles)
  claim state.plays.differs_only_at(old state.plays, key)
  claim state.plays.row(key) is some(saved)
    and saved.owner == tx.user_id
    and access.writer_for(tx).may_replace((old state).plays.row(key), saved, date, tx.now)
  claim every i in indexes {
    is_taken(access.saved_play(state, tx.user_id, date), events, i, arrived, refused)
  }

  claim adds_only(earlier, access.saved_play(state, tx.user_id, date), events, date)
  claim every refusal in old refused { refused.has(refusal) }
  claim every refusal in refused {
    (old refused).has(refusal)
      or (indexes.has(refusal.index)
        and is_over_quota(access.saved_play(state, tx.user_id, date), events, refusal))
  }

  solver = access.writer_for(tx)
  var merged = solver.play(state, date)
  for done, index in indexes {
    invariant play_checks.may_follow(earlier, merged, date, tx.now)
    invariant adds_only(earlier, merged, events, date)
    invariant every j in 0..done { is_taken(merged, events, indexes[j], arrived, refused) }
    invariant every refusal in refused {
      (old refused).has(refusal)
        or (indexes.has(refusal.index) and is_over_quota(merged, events, refusal))
    }

    SentEvent { at, kind, device, .. } = events[index]
    event = Event { at, kind, device }
    if not merged.record(event, puzzle.window(date), arrived) {
      refused.push(Refusal { index, reason: :too_many_events })
    }
  }

  spec made = merged
  row = Private(tx.user_id, merged)
  prove identical(solver.open(row), made)
  state.plays.put(play_key(tx.user_id, date), row)
}
