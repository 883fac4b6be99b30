// How the saved plays may change. `State.rules` runs these on every write. They work out the
// release and the deadline for themselves, so that they share no mistake with the code that saves
// plays.
import time
import server/saved_state { Tx }
import ../access
import ../play { Play }
import ../state { State }

pub fn only_owners_change(before: State, after: State, tx: Tx) -> Bool {
  after.plays.all_changes(before.plays, ((solver, _, _), _, new_play) => {
    solver == tx.user_id and (new_play is none or new_play?.owner == solver)
  })
}

// A play is filed where streaks and usual times look for it. It loses nothing until its solver has
// left, and it's on time just if a finish was. These share a walk, which decodes each row.
pub fn plays_follow(before: State, after: State, tx: Tx) -> Bool {
  writer = access.writer_for(tx)
  after.plays.all_changes(before.plays, ((_, weekday, date), old_play, new_play) => {
    later = new_play else return tx.members.get(tx.user_id) is none
    weekday == date.weekday()
      and after.puzzles.has(date)
      and writer.may_replace(old_play, later, date, tx.now)
  })
}

// How many plays were added, edited or removed. The store has no call that counts them, and its
// only walk over them is `all_changes`, which goes on for as long as it's given true.
pub fn count_changed(before: State, after: State) -> Int {
  var count = 0
  _ = after.plays.all_changes(before.plays, (_, _, _) => {
    count += 1
    true
  })

  count
}

// Whether a change that's saved at `saved_at` may turn `before` into `after`. A new play starts out
// empty.
pub fn may_follow(before: Play, after: Play, date: time.Date, saved_at: Moment) -> Bool {
  loses_nothing(before, after)
    and ends_no_later(before, after, date)
    and honors_new_finishes(before, after, date, saved_at)
    and (before.is_on_time or not after.is_on_time or has_cause(after, date, saved_at))
}

// A play may become on time only by a finish that's dated or arrived before the deadline. That may
// be long before it's saved, so the play has to say when it arrived.
fn has_cause(play: Play, date: time.Date, saved_at: Moment) -> Bool {
  play.first_finish is some(finished)
    and play.on_time_arrival is some(arrived)
    and arrived <= saved_at
    and (finished < deadline(date) or arrived < deadline(date))
}

fn loses_nothing(before: Play, after: Play) -> Bool {
  before.events.size <= after.events.size
    and after.events[..before.events.size] == before.events
    and (after.is_on_time or not before.is_on_time)
    and if before.first_finish is some(at) { is_finished_by(after, at) } else { true }
}

// A puzzle is released at 10:00 UTC on the day before its date.
fn ends_no_later(before: Play, after: Play, date: time.Date) -> Bool {
  release = date.start_of_day() - 14h
  earlier = before.solve_end(release) else return true
  after.solve_end(release) is some(end) and end <= earlier
}

// A full play doesn't store a finish among its events, so this looks at `first_finish` too.
fn honors_new_finishes(before: Play, after: Play, date: time.Date, saved_at: Moment) -> Bool {
  if after.first_finish is some(first) and after.first_finish != before.first_finish {
    if not honors_finish(after, first, date, saved_at) { return false }
  }

  every i in before.events.size..after.events.size {
    after.events[i].kind is not :finish or honors_finish(after, after.events[i].at, date, saved_at)
  }
}

// A finish has to make its play on time if it's dated before the deadline, or is saved before it,
// since it must then have arrived before it too.
fn honors_finish(play: Play, finished: Moment, date: time.Date, saved_at: Moment) -> Bool {
  must_be_on_time = finished < deadline(date) or saved_at < deadline(date)
  is_finished_by(play, finished) and (play.is_on_time or not must_be_on_time)
}

fn is_finished_by(play: Play, at: Moment) -> Bool {
  play.first_finish is some(first) and first <= at
}

// A puzzle is due at 12:00 UTC on the day after its date.
fn deadline(date: time.Date) -> Moment { date.start_of_day() + 36h }
