// Saves a batch in pieces, since one change may alter only a few plays (rule 9 of NOTES.md).
import json { Json }
import time
import server/http { SignedIn }
import ./batch { Batch, Refusal, SentEvent }
import ./merging
import ./state { database, max_plays_per_change }

pub data Receipt is Json { accepted: Int, refused: List<Refusal> }

// Others can write between the pieces. If one fails, the earlier ones stay saved, and it's harmless
// to send them again.
pub fn save_batch(caller: SignedIn<Text>, batch: Batch, arrived: Moment) -> Receipt {
  var refused = List<Refusal>(), first = 0
  while first < batch.events.size {
    piece = first_piece(batch.events[first..])
    refusals = database.change(caller, (state, tx) => {
      // The clock may have been set back since the batch arrived.
      merging.merge(edit state, tx, piece, min(arrived, tx.now))
    })

    for refusal in refusals {
      refused.push(Refusal { ..refusal, index: batch.indexes[first + refusal.index] })
    }

    first += piece.size
  }

  Receipt {
    accepted: batch.events.size - refused.size,
    refused: (refused + batch.malformed).sorted_by(refusal => refusal.index),
  }
}

// As many of the first events as one change can take, which is usually all of them.
fn first_piece(events: [SentEvent]) -> [SentEvent] {
  var dates = Set<time.Date>()
  for index, sent in events {
    dates.add(sent.puzzle)
    if dates.size > max_plays_per_change { return events[..index] }
  }

  events
}
