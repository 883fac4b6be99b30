// Rule 6 of NOTES.md: adding, changing or deleting another solver's play, appeal or pardon makes no
// difference to any of a solver's records. Nothing calls these: `stet prove` shows that they always
// return true. Add one for each new view.
part of records

// Another solver's row, and what it's to hold. None deletes it.
pub type Meddling =
  | play(PlayKey, Private<Play>?)
  | appeal(AppealKey, Private<Appeal>?)
  | pardon((Text, time.Date), Text?)

fn Meddling.is_with(self, solver: Solver) -> Bool {
  match self {
    :play(key, _) => key.0 == solver.id()
    :appeal(key, _) => key.0 == solver.id()
    :pardon(key, _) => key.0 == solver.id()
  }
}

fn meddle(edit state: State, change: Meddling) {
  match change {
    :play(key, some(row)) => state.plays.put(key, row)
    :play(key, none) => state.plays.remove(key)
    :appeal(key, some(row)) => state.appeals.put(key, row)
    :appeal(key, none) => state.appeals.remove(key)
    :pardon(key, some(id)) => state.pardons.put(key, id)
    :pardon(key, none) => state.pardons.remove(key)
  }
}

pub fn play_ignores_others(
  edit state: State,
  change: Meddling,
  solver: Solver,
  date: time.Date,
  now: Moment,
) -> Bool fails nothing {
  claim result

  if change.is_with(solver) { return true }
  before = play_view(state, solver, date, now)
  meddle(edit state, change)
  proof pace.times_ignore_others(old state, state, solver.id(), date.weekday(), date)
  play_view(state, solver, date, now) == before
}

pub fn streak_ignores_others(
  edit state: State,
  change: Meddling,
  solver: Solver,
  now: Moment,
) -> Bool fails nothing {
  claim result

  if change.is_with(solver) { return true }
  before = streak_view(state, solver, now)
  meddle(edit state, change)
  proof calendar.outcomes_ignore_others(old state, state, solver.id(), now)
  streak_view(state, solver, now) == before
}

pub fn history_ignores_others(
  edit state: State,
  change: Meddling,
  solver: Solver,
  wanted: Wanted,
  now: Moment,
) -> Bool fails nothing {
  claim result

  if change.is_with(solver) { return true }
  before = history_view(state, solver, wanted, now)
  meddle(edit state, change)
  proof calendar.outcomes_ignore_others(old state, state, solver.id(), now)
  history_view(state, solver, wanted, now) == before
}

pub fn pace_ignores_others(edit state: State, change: Meddling, solver: Solver) -> Bool
    fails nothing {
  claim result

  if change.is_with(solver) { return true }
  before = pace_view(state, solver)
  meddle(edit state, change)
  prove every weekday: Int {
    pace.own_times(old state, solver.id(), weekday, none)
      == pace.own_times(state, solver.id(), weekday, none)
  } by {
    pace.times_ignore_others(old state, state, solver.id(), weekday, none)
  }

  pace_view(state, solver) == before
}

// A proof can't tell which rows are on a page, so this is about each appeal that could be.
pub fn appeal_ignores_others(edit state: State, change: Meddling, solver: Solver, id: Str) -> Bool
    fails nothing {
  claim result

  if change.is_with(solver) { return true }
  before = appeal_view(state, solver, id)
  meddle(edit state, change)
  prove every date: time.Date, at: Moment {
    calendar.due_outcome(state, solver.id(), date, at)
      == calendar.due_outcome(old state, solver.id(), date, at)
  }

  appeal_view(state, solver, id) == before
}
