// Rules 3 and 13 of NOTES.md: what restoring a puzzle does to any solver's records, in any
// saved data. Nothing calls these: `stet prove` shows that they always return true.
part of records

// Nobody's streak, longest streak or grace days change, then or at any later time, and the puzzle
// is nobody's miss. Only an unknown one is refused.
pub fn restoration_keeps_streaks(
  edit state: State,
  date: time.Date,
  solver: Solver,
  now: Moment,
) -> Bool fails nothing {
  claim result

  was_withdrawn = state.puzzles.get(date)?.is_withdrawn == true
  before = calendar.of(state, solver, now)
  _ = desk.mark_restored(edit state, date) catch _ { return not state.puzzles.has(date) }
  after = calendar.of(state, solver, now)
  proof calendar.better_state_never_hurts(old state, state, solver.id(), now)
  proof calendar.better_state_never_hurts(state, old state, solver.id(), now)
  after.streak == before.streak
    and (not was_withdrawn
      or after.days.all(
        day => day.date != date or (day.outcome is not :missed and not day.spent_grace_day)
      ))
}

// Each appeal is shown as it was, so a moot one stays moot.
pub fn restoration_keeps_appeals(
  edit state: State,
  date: time.Date,
  solver: Solver,
  id: Str,
) -> Bool fails nothing {
  claim result

  before = appeal_view(state, solver, id)
  _ = desk.mark_restored(edit state, date) catch _ {}
  prove every day: time.Date, at: Moment {
    (calendar.due_outcome(state, solver.id(), day, at) is :missed)
      == (calendar.due_outcome(old state, solver.id(), day, at) is :missed)
  }

  appeal_view(state, solver, id) == before
}

// The play of any `day` is shown as it was, apart from its comparison with the usual time.
pub fn restoration_keeps_plays(
  edit state: State,
  date: time.Date,
  solver: Solver,
  day: time.Date,
  now: Moment,
) -> Bool fails nothing {
  claim result

  before = play_view(state, solver, day, now)
  _ = desk.mark_restored(edit state, date) catch _ {}
  after = play_view(state, solver, day, now) else return before is none
  before is some(was)
    and after
      == PlayView { ..was, usual_ms: after.usual_ms, percent_of_usual: after.percent_of_usual }
}

// Puts in its place a puzzle that was published at the same time, and never withdrawn.
fn forget_withdrawals(edit state: State, date: time.Date, entry: Puzzle) {
  state.puzzles.put(date, Puzzle { title: entry.title, published_at: entry.published_at })
}

// The solver's best and usual times are the same as if the puzzle had never been withdrawn.
pub fn restoration_returns_pace(edit state: State, date: time.Date, solver: Solver) -> Bool
    fails nothing {
  claim result

  entry = desk.mark_restored(edit state, date) catch _ { return not state.puzzles.has(date) }
  spec restored = state
  shown = pace_view(state, solver)
  forget_withdrawals(edit state, date, entry)
  prove every weekday: Int {
    pace.own_times(restored, solver.id(), weekday, none)
      == pace.own_times(state, solver.id(), weekday, none)
  } by {
    pace.same_solves_give_same_times(restored, state, solver.id(), weekday, none)
  }

  pace_view(state, solver) == shown
}

// So is the usual time that their play of any `day` is compared with, and its percentage.
pub fn restoration_returns_comparisons(
  edit state: State,
  date: time.Date,
  solver: Solver,
  day: time.Date,
  now: Moment,
) -> Bool fails nothing {
  claim result

  entry = desk.mark_restored(edit state, date) catch _ { return not state.puzzles.has(date) }
  spec restored = state
  shown = play_view(state, solver, day, now)
  forget_withdrawals(edit state, date, entry)
  proof pace.same_solves_give_same_times(restored, state, solver.id(), day.weekday(), day)
  play_view(state, solver, day, now) == shown
}
