// All that one solver did with one puzzle, on any of their devices.
import server/store

pub const max_events = 1000

pub type Device = Text where 1 <= it.size <= 64
pub type Kind = open | hint | pause | finish

// `at` is by the device's clock. Two events that are equal are the same event, sent twice.
pub data Event { at: Moment, kind: Kind, device: Device }

pub type Play {
  pub readonly events: List<Event> = [],
  pub readonly finished_at: Moment? = none,  // The earliest finish on any device.
  pub readonly is_on_time: Bool = false,
}

pub Play is store.Row, Equal

pub fn Play.new() -> Play { Play {} }

pub fn Play.is_full(self) -> Bool { @events.size >= max_events }

// Adds an event that arrived at `now`. Returns false if there's no room for it, but a finish always
// takes effect, so that the quota can't cost a streak.
pub fn Play.record(edit self, event: Event, deadline: Moment, now: Moment) -> Bool {
  // A finish before the deadline counts whenever it arrives, and nothing that follows undoes that.
  claim if event.kind is :finish and event.at < deadline { result and @is_on_time }
  claim if old @is_on_time { @is_on_time }

  // Nothing else counts, apart from a finish that itself arrives before the deadline.
  claim if @is_on_time and not old @is_on_time {
    event.kind is :finish and (event.at < deadline or now < deadline)
  }

  if event.kind is :finish {
    @finished_at = min(@finished_at else event.at, event.at)

    // A finish that arrives before the deadline was on time, however fast the device's clock runs.
    if min(event.at, now) < deadline { @is_on_time = true }
  }

  if @events.has(event) { return true }
  if @is_full() { return event.kind is :finish }
  @events.push(event)
  true
}
