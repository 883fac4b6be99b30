// All that one solver did with one puzzle, on any of their devices.
import server/store
import ./puzzle { Window }

pub const max_events = 1000

pub type Device = Text where 1 <= it.size <= 64
pub type Kind = open | hint | pause | finish

// `at` is by the device's clock. Two events that are equal are the same event, sent twice.
pub data Event { at: Moment, kind: Kind, device: Device }

// A play can have several finishes, and a wrong clock can date one before the puzzle's release. So
// which finish you want depends on the question:
// - Was the puzzle finished at all? `first_finish` is the earliest, however it's dated.
// - When does the solving time stop? `solve_end` is the earliest from the release on.
// - What does a reply give as `finished_at`? `shown_finish` is the solve's end, or else the first.
// - Does it count toward a streak? Only `is_on_time` says, since that also goes by arrival.
pub type Play {
  pub readonly events: List<Event> = [],
  pub readonly first_finish: Moment? = none,
  pub readonly is_on_time: Bool = false,

  // When the finish that made it on time arrived, by the server's clock. It's kept for the store's
  // checks, and older rows don't have it.
  pub readonly on_time_arrival: Moment? = none,

  // A copy of `solve_end`, for when a full play has no room for that finish among its events. Older
  // rows don't have it, so only `solve_end` should read it.
  kept_end: Moment? = none,
}

// Saved data has this field under its old name, which isn't the `finished_at` of a reply.
pub Play is store.Row { first_finish as "finished_at" }
pub Play is Equal

pub fn Play.new() -> Play { Play {} }

pub fn Play.is_full(self) -> Bool { @events.size >= max_events }

// The earliest finish that's dated at or after the puzzle's release, which ends the solve.
pub fn Play.solve_end(self, release: Moment) -> Moment? {
  claim if result is some(end) { release <= end and @has_finish(end) }
  claim every at: Moment {
    if release <= at and @has_finish(at) { result is some(end) and end <= at }
  }

  var found = earlier_end(earlier_end(none, @kept_end, release), @first_finish, release)
  for event in @events {
    if event.kind is :finish { found = earlier_end(found, event.at, release) }
  }

  found
}

// The finish that the solver and the editors are shown.
pub fn Play.shown_finish(self, release: Moment) -> Moment? {
  @solve_end(release) else @first_finish
}

fn earlier_end(end: Moment?, finish: Moment?, release: Moment) -> Moment? {
  if finish is some(at) and at >= release { min(end else at, at) } else { end }
}

pub spec fn Play.has_finish(self, at: Moment) -> Bool {
  @first_finish == at
    or @kept_end == at
    or any event in @events { event.kind is :finish and event.at == at }
}

// `arrived` is when the event's upload reached the server. Returns false if there's no room for the
// event, but a finish always takes effect, so that the quota can't cost a streak.
pub fn Play.record(edit self, event: Event, window: Window, arrived: Moment) -> Bool {
  // A finish before the deadline counts whenever it arrives, and nothing that follows undoes that.
  claim if event.kind is :finish and event.at < window.deadline { result and @is_on_time }
  claim if old @is_on_time { @is_on_time }

  // Nothing else counts, apart from a finish that itself arrives before the deadline.
  claim if @is_on_time and not old @is_on_time {
    event.kind is :finish and (event.at < window.deadline or arrived < window.deadline)
  }

  // Only a finish from the release on can move the end of the solve, and only to an earlier time.
  claim @solve_end(window.release)
    == if event.kind is :finish and window.release <= event.at {
      some(min((old self).solve_end(window.release) else event.at, event.at))
    } else {
      (old self).solve_end(window.release)
    }

  if event.kind is :finish {
    @kept_end = earlier_end(@solve_end(window.release), event.at, window.release)
    @first_finish = min(@first_finish else event.at, event.at)

    // A finish that arrives before the deadline was on time, however fast the device's clock runs.
    if not @is_on_time and min(event.at, arrived) < window.deadline {
      @is_on_time = true
      @on_time_arrival = arrived
    }
  }

  if @events.has(event) { return true }
  if @is_full() { return event.kind is :finish }
  @events.push(event)
  true
}
