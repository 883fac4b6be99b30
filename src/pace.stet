// A solver's usual time for a weekday, and how one solve compares with it.
import json { Json }
import time
import ./access { Solver }
import ./state { State, play_key }
import ./timing { Timing }

const min_solves = 3
const max_solves = 8

// The middle value, or halfway between the middle two, rounded down.
pub fn median(values: [Int]) -> Int? {
  if values.is_empty() { return none }
  ordered = values.sorted()
  (low, high) = (ordered[(ordered.size - 1) / 2], ordered[ordered.size / 2])
  low + (high - low) / 2
}

// A solve's time, if it says something about the solver's own speed.
fn comparable_ms(timed: Timing) -> Int? {
  if timed.is_complete and timed.hints == 0 and timed.solving_ms > 0 {
    timed.solving_ms
  } else {
    none
  }
}

// The solver's comparable times on this weekday, newest first, without those of withdrawn puzzles.
fn weekday_times(
  state: State,
  solver: Solver,
  weekday: Int,
  before: time.Date?,
  limit: Int,
) -> List<Int> {
  var rows = state.plays.all().under((solver.id(), weekday)), times = List<Int>()
  if before is some(date) { rows = rows.before(play_key(solver.id(), date)) }
  for row in rows.reversed() {
    (_, _, date) = row.key()
    entry = state.puzzles.get(date) else panic("a puzzle is never removed")
    if entry.is_withdrawn { continue }
    times.push(comparable_ms(timing.of(solver.open(row.value()))) else continue)
    if times.size == limit { break }
  }

  times
}

fn usual_of(newest_first: [Int]) -> Int? {
  if newest_first.size < min_solves { none } else { median(newest_first.first_items(max_solves)) }
}

// Only earlier puzzles count, so the figure doesn't drift as the solver improves.
pub fn usual_ms(state: State, solver: Solver, date: time.Date) -> Int? {
  usual_of(weekday_times(state, solver, date.weekday(), before: date, limit: max_solves))
}

// To the nearest percent. 100 is the usual pace, and 200 is twice as long.
fn percent_of_usual(solving_ms: Int, usual: Int) -> Int {
  require usual > 0

  (solving_ms * 100 + usual / 2) / usual
}

// The solve as a percentage of the usual time, if there is one and the solve is comparable.
pub fn compare(timed: Timing, usual: Int?) -> Int? {
  percent_of_usual(try comparable_ms(timed), try usual)
}

pub data WeekdayPace { weekday: Int, timed_solves: Int, best_ms: Int?, usual_ms: Int? }
pub WeekdayPace is Json { writes_null = true }

// Monday is 1.
pub fn on_weekday(state: State, solver: Solver, weekday: Int) -> WeekdayPace {
  times = weekday_times(state, solver, weekday, before: none, limit: Int.max_value())
  WeekdayPace { weekday, timed_solves: times.size, best_ms: times.min(), usual_ms: usual_of(times) }
}
