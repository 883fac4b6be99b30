// The route that apps post their events to.
import json { Json }
import time
import server/http { Request, Response, SignedIn }
import server/private_rows { Private }
import server/saved_state { Tx }
import server/verbs { Verbs }
import ./access
import ./play { Device, Event, Kind, Play }
import ./play_rules
import ./puzzle
import ./state { database, PlayKey, State, play_key }

pub fn add_routes(edit router: http.Router<Text>) {
  router.with(http.Options { max_body: 256 << 10 }, group => group.write("POST /events", upload))
}

// An offset can push a time out of the years 0 to 9999, and it then couldn't be written back.
type EventTime = Moment where time.min_millis <= it.ms() <= time.max_millis

data SentEvent { puzzle: time.Date, device: Device, kind: Kind, at: EventTime }
type SentEvents = List<SentEvent> where it.size <= 500, "can have at most 500 events"
data Batch is Json { events: SentEvents }

type Reason = unknown_puzzle | too_many_events
data Refusal { index: Int, reason: Reason }
data Receipt is Json { accepted: Int, refused: List<Refusal> }

fn upload(caller: SignedIn<Text>, request: Request, batch: Batch) -> Response {
  database.write(request, caller, (state, tx) => {
    refused = merge(edit state, tx, batch.events)
    http.json_of(200, Receipt { accepted: batch.events.size - refused.size, refused })
  })
}

// Events are refused one by one, so that a bad one can't hold up a finish in the same batch.
fn merge(edit state: State, tx: Tx, events: [SentEvent]) -> List<Refusal> {
  solver = access.writer_for(tx)
  var indexes_by_date = Map<time.Date, List<Int>>(), refused = List<Refusal>()
  for index, sent in events {
    invariant every date, _ in indexes_by_date { state.puzzles.row(date) is not none }

    if state.is_released(sent.puzzle, tx.now) {
      indexes_by_date.get_or_insert(sent.puzzle, []).push(index)
    } else {
      refused.push(Refusal { index, reason: :unknown_puzzle })
    }
  }

  for date, indexes in indexes_by_date {
    invariant every key: PlayKey {
      identical(state.plays.row(key), (old state).plays.row(key))
        or (key == play_key(tx.user_id, key.2)
          and not _rest.has(key.2)
          and state.puzzles.row(key.2) is not none
          and state.plays.row(key) is some(saved)
          and saved.owner == tx.user_id
          and solver.may_replace((old state).plays.row(key), saved, key.2, tx.now))
    }

    var merged = solver.play(state, date)
    for index in record_each(edit merged, date, events, indexes, tx.now) {
      refused.push(Refusal { index, reason: :too_many_events })
    }

    spec made = merged
    row = Private(tx.user_id, merged)
    prove identical(solver.open(row), made)
    prove identical(
      state.plays.row(play_key(tx.user_id, date)),
      (old state).plays.row(play_key(tx.user_id, date)),
    )
    prove solver.may_replace(state.plays.row(play_key(tx.user_id, date)), row, date, tx.now)
    state.plays.put(play_key(tx.user_id, date), row)
  }

  refused.sorted_by(refusal => refusal.index)
}

// Records the events at these indexes, and returns the indexes of those that it had no room for.
fn record_each(
  edit merged: Play,
  date: time.Date,
  events: [SentEvent],
  indexes: [Int],
  now: Moment,
) -> List<Int> {
  claim play_rules.may_follow(old merged, merged, date, now)

  var left_out = List<Int>()
  for index in indexes {
    invariant play_rules.may_follow(old merged, merged, date, now)

    SentEvent { at, kind, device, .. } = events[index]
    if not merged.record(Event { at, kind, device }, puzzle.deadline(date), now) {
      left_out.push(index)
    }
  }

  left_out
}
