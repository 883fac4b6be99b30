// One solver's way through the calendar, from the saved puzzles, plays and pardons.
part proofs/calendar_spec

import json { Json }
import time
import ./access { Solver }
import ./puzzle
import ./state { State }
import ./streak { Outcome, Streak }

pub data Day { date: time.Date, outcome: Outcome, spent_grace_day: Bool }
pub Day is Json

// The solver's streak, and each released puzzle's part in it, oldest first.
pub data Calendar { streak: Streak, days: List<Day> }

pub fn of(state: State, solver: Solver, now: Moment) -> Calendar {
  claim result.days.map(day => day.date) == released_dates(state, now)
  claim result.days.map(day => day.outcome) == due_outcomes(state, solver.id(), now)
  claim is_replay_of(result, due_outcomes(state, solver.id(), now))

  on_time = solver.on_time_dates(state)
  pardoned = pardoned_dates(state, solver)
  var released = state.puzzles.all().to_list()
  released.retain(((date, _)) => puzzle.release(date) <= now)
  prove released.map(((date, _)) => date) == released_dates(state, now)
  outcomes = released.map(
    ((date, entry)) => streak.outcome(date, entry, on_time.has(date), pardoned.has(date), now)
  )
  replay = streak.replay(outcomes)
  days = List.filled_by(released.size, i => {
    Day { date: released[i].0, outcome: outcomes[i], spent_grace_day: replay.spent_grace[i] }
  })

  prove outcomes == due_outcomes(state, solver.id(), now)
  Calendar { streak: replay.streak, days }
}

fn pardoned_dates(state: State, solver: Solver) -> Set<time.Date> {
  claim every date: time.Date { result.has(date) == has_pardon(state, solver.id(), date) }

  var dates = Set<time.Date>()
  for row in state.pardons.all().under(solver.id()) {
    invariant every day: time.Date {
      dates.has(day)
        == (has_pardon(state, solver.id(), day)
          and _rest.rows_left().get((solver.id(), day)) is none)
    }

    dates.add(row.key().1)
  }

  dates
}

// Whether the solver's history has this day as missed. It reads only that day's play.
pub fn is_missed(state: State, solver: Solver, date: time.Date, now: Moment) -> Bool {
  claim result == (due_outcome(state, solver.id(), date, now) is :missed)

  entry = state.puzzles.get(date) else return false
  is_pardoned = state.pardons.has((solver.id(), date))
  streak.outcome(date, entry, solver.play(state, date).is_on_time, is_pardoned, now) is :missed
}
