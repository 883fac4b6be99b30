// Rule 6 of NOTES.md: adding, changing or deleting another solver's play makes no difference to any
// of a solver's records. Nothing calls these: `stet prove` shows that they always return true. Add
// one for each new view.
part of records

// Another solver's row, and what it's to hold. None deletes it.
pub data Meddling { key: PlayKey, row: Private<Play>? }

fn meddle(edit state: State, change: Meddling) {
  if change.row is some(row) {
    state.plays.put(change.key, row)
  } else {
    state.plays.remove(change.key)
  }
}

pub fn play_ignores_others(
  edit state: State,
  change: Meddling,
  solver: Solver,
  date: time.Date,
  now: Moment,
) -> Bool fails nothing {
  claim result

  if change.key.0 == solver.id() { return true }
  before = play_view(state, solver, date, now)
  meddle(edit state, change)
  proof pace.times_ignore_others(old state, state, solver.id(), date.weekday(), date)
  play_view(state, solver, date, now) == before
}

pub fn streak_ignores_others(
  edit state: State,
  change: Meddling,
  solver: Solver,
  now: Moment,
) -> Bool fails nothing {
  claim result

  if change.key.0 == solver.id() { return true }
  before = streak_view(state, solver, now)
  meddle(edit state, change)
  proof calendar.outcomes_ignore_others(old state, state, solver.id(), now)
  streak_view(state, solver, now) == before
}

pub fn history_ignores_others(
  edit state: State,
  change: Meddling,
  solver: Solver,
  wanted: Wanted,
  now: Moment,
) -> Bool fails nothing {
  claim result

  if change.key.0 == solver.id() { return true }
  before = history_view(state, solver, wanted, now)
  meddle(edit state, change)
  proof calendar.outcomes_ignore_others(old state, state, solver.id(), now)
  history_view(state, solver, wanted, now) == before
}

pub fn pace_ignores_others(edit state: State, change: Meddling, solver: Solver) -> Bool
    fails nothing {
  claim result

  if change.key.0 == solver.id() { return true }
  before = pace_view(state, solver)
  meddle(edit state, change)
  prove every weekday: Int {
    pace.own_times(old state, solver.id(), weekday, none)
      == pace.own_times(state, solver.id(), weekday, none)
  } by {
    pace.times_ignore_others(old state, state, solver.id(), weekday, none)
  }

  pace_view(state, solver) == before
}
