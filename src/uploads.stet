// The route that apps post their events to, which notes when an upload arrived and waits for the
// solver's turn. It leaves the body to batch.stet, and saving to pieces.stet and merging.stet.
import error
import server/http { SignedIn }
import server/slots
import server/verbs { Verbs }
import ./batch { WellFormed }
import ./pieces { Receipt }

// Keep this on the route, though it's the same as the default. The server library runs only 512
// ordinary requests at once, and the rest wait unread, so a finish behind a crowd would arrive
// after its deadline and break rule 1 of NOTES.md. A route with its own time limit gets a far
// larger pool.
const time_limit_for_large_pool = 30s

pub fn add_routes(edit router: http.Router<Text>) {
  options = http.Options { max_body: 256 << 10, time_limit: time_limit_for_large_pool }
  router.with(options, group => group.write("POST /events", upload))
}

// A solver's uploads take turns, so that each solver has one place in the store's queue.
fn upload(caller: SignedIn<Text>, body: http.Body, strict: http.Later<WellFormed>) -> Receipt {
  // An app stops sending what a receipt accepts, so the only receipt is that of a save.
  claim if succeeds {
    any pieces.save_batch(_, _, _) returned receipt { receipt == result }
  }

  arrived = Clock.now()  // The whole body is here, and nothing has waited yet.
  sent = batch.read(body.bytes) catch e {
    _ = strict.read()  // It fails too, and words the 400 as every other route's is.
    fail e
  }

  slots.run_when_free(
    "uploads by {caller.id}",
    () => 1,
    20s,
    () => pieces.save_batch(caller, sent, arrived),
  ) else fail error.new(429, code: "busy")
}
