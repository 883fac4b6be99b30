// A solver's usual time for a weekday, and how one solve compares with it.
part proofs/pace_spec

import json { Json }
import time
import server/store
import ./access { Solver }
import ./play { Play }
import ./state { PlayKey, State, date_in, play_key }
import ./timing { Timing }

const min_solves = 3
const max_solves = 8

// The middle value, or halfway between the middle two, rounded down.
pub fn median(values: [Int]) -> Int? {
  claim is_median(result, values)

  if values.is_empty() { return none }
  ordered = values.sorted()
  (low, high) = (ordered[(ordered.size - 1) / 2], ordered[ordered.size / 2])
  low + (high - low) / 2
}

// A solve's time, if it says something about the solver's own speed.
fn comparable_ms(timed: Timing) -> Int? {
  claim result == if is_comparable(timed) { some(timed.solving_ms) } else { none }

  if timed.is_complete and timed.hints == 0 and timed.solving_ms > 0 {
    timed.solving_ms
  } else {
    none
  }
}

// Claims call this and not `timing.of`, since a proof can use any function whose result is
// optional.
fn comparable_ms_of(play: Play, date: time.Date) -> Int? {
  spec timed = timing.of(play, date)
  claim result == if is_comparable(timed) { some(timed.solving_ms) } else { none }

  comparable_ms(timing.of(play, date))
}

// The solver's comparable times on this weekday, newest first, without those of withdrawn puzzles.
fn weekday_times(
  state: State,
  solver: Solver,
  weekday: Int,
  before: time.Date?,
  limit: Int,
) -> List<Int> {
  require limit > 0

  spec dates = clean_dates(state, solver.id(), weekday, before)
  claim result == times_on(state, solver.id(), dates[..min(limit, dates.size)])

  var rows = state.plays.all().under((solver.id(), weekday)), times = List<Int>()
  if before is some(date) { rows = rows.before(play_key(solver.id(), date)) }
  for row in rows.reversed() {
    invariant times.size < limit and times.size <= dates.size
    invariant times == times_on(state, solver.id(), dates[..times.size])
    invariant every i in 0..dates.size {
      (_rest.rows_left().get(play_key(solver.id(), dates[i])) is none) == (i < times.size)
    }

    date = date_in(row.key())
    prove row.key() == play_key(solver.id(), date) and date.weekday() == weekday
    prove identical(state.plays.row(row.key()), some(row.value()))
    prove if times.size < dates.size { play_key(solver.id(), dates[times.size]) <= row.key() }
    prove if times.size < dates.size { dates[times.size] <= date }
    prove if before is some(end) { is_filed_before(solver.id(), date, end) }
    prove if is_clean(state, solver.id(), weekday, before, date) { dates.has(date) }
    prove every i in 0..times.size { dates[i] != date }
    prove if dates.has(date) { times.size < dates.size and dates[times.size] == date }

    entry = state.puzzles.get(date) else panic("a puzzle is never removed")
    if entry.is_withdrawn { continue }
    times.push(comparable_ms_of(solver.open(row.value()), date) else continue)
    if times.size == limit { break }
  }

  times
}

fn usual_of(newest_first: [Int]) -> Int? {
  if newest_first.size < min_solves { none } else { median(newest_first.first_items(max_solves)) }
}

// Only earlier puzzles count, so the figure doesn't drift as the solver improves.
pub fn usual_ms(state: State, solver: Solver, date: time.Date) -> Int? {
  claim result == own_usual_ms(state, solver.id(), date)

  usual_of(weekday_times(state, solver, date.weekday(), before: date, limit: max_solves))
}

// To the nearest percent. 100 is the usual pace, and 200 is twice as long.
fn percent_of_usual(solving_ms: Int, usual: Int) -> Int {
  require usual > 0

  (solving_ms * 100 + usual / 2) / usual
}

// The solve as a percentage of the usual time, if there is one and the solve is comparable.
pub fn compare(timed: Timing, usual: Int?) -> Int? {
  claim is_comparison(result, timed, usual)

  percent_of_usual(try comparable_ms(timed), try usual)
}

pub data WeekdayPace { weekday: Int, timed_solves: Int, best_ms: Int?, usual_ms: Int? }
pub WeekdayPace is Json { writes_null = true }

// Monday is 1.
pub fn on_weekday(state: State, solver: Solver, weekday: Int) -> WeekdayPace {
  claim is_own_pace(result, state, solver.id(), weekday)

  times = weekday_times(state, solver, weekday, before: none, limit: Int.max_value())
  WeekdayPace { weekday, timed_solves: times.size, best_ms: times.min(), usual_ms: usual_of(times) }
}
