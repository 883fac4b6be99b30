// What a usual time is, apart from the code that works it out. It goes by the calendar, where the
// code goes by the solver's plays.
part of pace

pub spec fn own_usual_ms(state: State, solver: Str, date: time.Date) -> Int? {
  usual_from(own_times(state, solver, date.weekday(), date))
}

pub spec fn is_own_pace(found: WeekdayPace, state: State, solver: Str, weekday: Int) -> Bool {
  times = own_times(state, solver, weekday, none)
  found.weekday == weekday
    and found.timed_solves == times.size
    and found.best_ms == times.min()
    and found.usual_ms == usual_from(times)
}

// The median of the last eight, if there are three.
spec fn usual_from(newest_first: [Int]) -> Int? {
  if newest_first.size < 3 { none } else { median(newest_first[..min(8, newest_first.size)]) }
}

pub spec fn own_times(state: State, solver: Str, weekday: Int, before: time.Date?) -> [Int] {
  times_on(state, solver, clean_dates(state, solver, weekday, before))
}

// The dates of the solver's comparable solves on a weekday, newest first.
spec fn clean_dates(state: State, solver: Str, weekday: Int, before: time.Date?) -> [time.Date] {
  claim every j in 0..result.size {
    every i in 0..j { result[j] < result[i] }
  }

  claim every date in result { is_clean(state, solver, weekday, before, date) }
  claim every date: time.Date {
    if is_clean(state, solver, weekday, before, date) { result.has(date) }
  }

  // No wrong clock puts a time into the solver's pace.
  claim every date in result {
    not timing.has_wrong_clock(access.saved_play(state, solver, date), date)
  }

  state.puzzles.entries()
    .map(((date, _)) => date)
    .filter(date => is_clean(state, solver, weekday, before, date))
    .reversed()
}

spec fn is_clean(
  state: State,
  solver: Str,
  weekday: Int,
  before: time.Date?,
  date: time.Date,
) -> Bool {
  date.weekday() == weekday
    and (if before is some(end) { is_filed_before(solver, date, end) } else { true })
    and state.puzzles.row(date) is some(entry)
    and not entry.is_withdrawn
    and state.plays.row(play_key(solver, date)) is not none
    and comparable_ms_of(access.saved_play(state, solver, date), date) is not none
}

// On one weekday this is `date < end`, but the prover doesn't know how the store bounds a walk by a
// date. The tests against the model cover that.
spec fn is_filed_before(solver: Str, date: time.Date, end: time.Date) -> Bool {
  bound: store.Prefix<PlayKey> = play_key(solver, end)
  bound.follows(play_key(solver, date))
}

spec fn times_on(state: State, solver: Str, dates: [time.Date]) -> [Int] {
  dates.map(date => comparable_ms_of(access.saved_play(state, solver, date), date) else 0)
}

// Half of the values or more are at or below it, and half or more are at or above it.
pub spec fn is_median(found: Int?, values: [Int]) -> Bool {
  middle = found else return values.size == 0
  values.size > 0
    and 2 * values.count(value => value <= middle) >= values.size
    and 2 * values.count(value => value >= middle) >= values.size
}

spec fn is_comparable(timed: Timing) -> Bool {
  timed.is_complete and timed.hints == 0 and timed.solving_ms >= 1
}

// A comparable solve is given as a percentage of the usual time, to the nearest one.
pub spec fn is_comparison(found: Int?, timed: Timing, usual: Int?) -> Bool {
  usual_ms = usual else return found is none
  if not is_comparable(timed) { return found is none }
  found is some(percent)
    and -usual_ms <= 2 * (percent * usual_ms - 100 * timed.solving_ms) <= usual_ms
}

pub proof fn times_ignore_others(
  one: State,
  other: State,
  solver: Str,
  weekday: Int,
  before: time.Date?,
) {
  require access.differ_only_in_others(one, other, solver)

  claim own_times(one, solver, weekday, before) == own_times(other, solver, weekday, before)

  same_solves_give_same_times(one, other, solver, weekday, before)
}

// A solver's times go by their own plays, and by which puzzles are withdrawn now.
pub proof fn same_solves_give_same_times(
  one: State,
  other: State,
  solver: Str,
  weekday: Int,
  before: time.Date?,
) {
  require every date: time.Date {
    one.puzzles.row(date)?.is_withdrawn == other.puzzles.row(date)?.is_withdrawn
  }

  require every key: PlayKey {
    key.0 != solver or identical(one.plays.row(key), other.plays.row(key))
  }

  claim own_times(one, solver, weekday, before) == own_times(other, solver, weekday, before)

  same_members_sorted(
    clean_dates(one, solver, weekday, before),
    clean_dates(other, solver, weekday, before),
    (a, b) => b < a,
  )
}
