// How a saved play may change. `State.rules` holds every change to this. It works out the release
// and the deadline for itself, so that it doesn't share a mistake with the code that saves plays.
import time
import ./play { Event, Play }

// Whether a change at `now` may turn `before` into `after`. A new play starts out empty.
pub fn may_follow(before: Play, after: Play, date: time.Date, now: Moment) -> Bool {
  loses_nothing(before, after)
    and ends_no_later(before, after, date)
    and honors_new_finishes(before, after, date, now)
    and (before.is_on_time or not after.is_on_time or has_cause(after, date, now))
}

// A finish may have arrived long before it's saved, so the play has to say when.
fn has_cause(play: Play, date: time.Date, now: Moment) -> Bool {
  play.on_time_arrival is some(arrived) and arrived <= now and finish_counts(play, date, arrived)
}

fn loses_nothing(before: Play, after: Play) -> Bool {
  before.events.size <= after.events.size
    and after.events[..before.events.size] == before.events
    and (after.is_on_time or not before.is_on_time)
    and if before.first_finish is some(at) { is_finished_by(after, at) } else { true }
}

// A puzzle is released at 10:00 UTC on the day before its date.
fn ends_no_later(before: Play, after: Play, date: time.Date) -> Bool {
  release = date.start_of_day() - 14h
  earlier = before.solve_end(release) else return true
  after.solve_end(release) is some(end) and end <= earlier
}

// A full play doesn't store a finish among its events, so this looks at `first_finish` too.
fn honors_new_finishes(before: Play, after: Play, date: time.Date, now: Moment) -> Bool {
  is_unchanged = after.first_finish == before.first_finish
  (is_unchanged or after.is_on_time or not finish_counts(after, date, now))
    and every i in before.events.size..after.events.size {
      honors(after, after.events[i], date, now)
    }
}

fn honors(play: Play, event: Event, date: time.Date, now: Moment) -> Bool {
  if event.kind is not :finish { return true }
  is_finished_by(play, event.at) and (play.is_on_time or not is_on_time(date, event.at, now))
}

fn is_finished_by(play: Play, at: Moment) -> Bool {
  play.first_finish is some(first) and first <= at
}

fn finish_counts(play: Play, date: time.Date, now: Moment) -> Bool {
  play.first_finish is some(at) and is_on_time(date, at, now)
}

// A puzzle is due at 12:00 UTC on the day after its date.
fn is_on_time(date: time.Date, finished: Moment, arrived: Moment) -> Bool {
  due = date.start_of_day() + 36h
  finished < due or arrived < due
}
