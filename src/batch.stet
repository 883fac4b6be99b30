// Reads an upload's body, and sets its malformed events aside.
import json { Json }
import time
import ./play { Device, Kind }

const max_batch_size = 500

// An offset can push a time out of the years 0 to 9999, and it then couldn't be written back.
pub type EventTime = Moment
  where time.min_millis <= it.ms() <= time.max_millis, "must be in the years 0 to 9999"

pub data SentEvent is Json { puzzle: time.Date, device: Device, kind: Kind, at: EventTime }
type SentEvents = List<SentEvent> where it.size <= max_batch_size, "can have at most 500 events"

// A body in which nothing is malformed.
pub data WellFormed is Json { events: SentEvents }

pub type Reason = malformed | unknown_puzzle | too_many_events
pub data Refusal { index: Int, reason: Reason, message: Text? = none }

// The well-formed events, the index that each was sent at, and a refusal for each of the others.
pub data Batch {
  events: List<SentEvent> = [],
  indexes: List<Int> = [],
  malformed: List<Refusal> = [],
}

// Fails only for what's wrong outside the events, so even a repeated name is left to its own event.
pub fn read(body: [u8]) -> Batch {
  options = json.Options { from_request: true, allow_duplicates: true, keep_deeper_raw: true }
  doc = json.parse_with(body, options)
  if doc.root().entries().count() != 1 { fail doc.root().error("must hold only events") }

  var batch = Batch {}
  for index, item in doc.at("events").list(max_items: max_batch_size, item => item) {
    sent = item.decode_strict<SentEvent>() catch e {
      batch.malformed.push(Refusal { index, reason: :malformed, message: "{e.path}: {e.reason}" })
      continue
    }

    batch.events.push(sent)
    batch.indexes.push(index)
  }

  batch
}
