// What a solver's calendar is, apart from the code that works it out, and the lemmas that follow.
part of calendar

// The date of each released puzzle, in order.
spec fn released_dates(state: State, now: Moment) -> [time.Date] {
  state.puzzles.entries().map(((date, _)) => date).filter(date => date.start_of_day() - 14h <= now)
}

pub spec fn has_pardon(state: State, solver: Str, date: time.Date) -> Bool {
  state.pardons.row((solver, date)) is not none
}

pub spec fn due_outcome(state: State, solver: Str, date: time.Date, now: Moment) -> Outcome {
  if access.saved_play(state, solver, date).is_on_time { return :solved }
  entry = state.puzzles.row(date) else return :excused
  if entry.is_withdrawn { return :excused }
  if has_pardon(state, solver, date) { return :pardoned }
  if entry.was_restored or entry.published_at >= date.start_of_day() + 24h { return :excused }
  if now < date.start_of_day() + 36h { :pending } else { :missed }
}

pub spec fn due_outcomes(state: State, solver: Str, now: Moment) -> [Outcome] {
  released_dates(state, now).map(date => due_outcome(state, solver, date, now))
}

// What they would be if these dates were pardoned.
pub spec fn outcomes_with_pardons(
  state: State,
  solver: Str,
  dates: [time.Date],
  now: Moment,
) -> [Outcome] {
  released_dates(state, now)
    .map(date => if dates.has(date) { :pardoned } else { due_outcome(state, solver, date, now) })
}

spec fn is_replay_of(found: Calendar, outcomes: [Outcome]) -> Bool {
  streak.agrees_with(found.streak, outcomes)
    and found.days.size == outcomes.size
    and every i in 0..outcomes.size {
      found.days[i].spent_grace_day == streak.is_bridged(outcomes, i)
    }
}

// If the puzzles have the same dates and no day has got worse, then nor has the streak.
pub proof fn better_state_never_hurts(before: State, after: State, solver: Str, now: Moment) {
  require before.puzzles.entries().map(((date, _)) => date)
    == after.puzzles.entries().map(((date, _)) => date)
  require every date: time.Date {
    streak.is_no_worse(
      due_outcome(before, solver, date, now),
      due_outcome(after, solver, date, now),
    )
  }

  claim released_dates(before, now) == released_dates(after, now)
  claim streak.has_no_worse_day(due_outcomes(before, solver, now), due_outcomes(after, solver, now))
  claim streak.has_no_worse_totals(
    due_outcomes(before, solver, now),
    due_outcomes(after, solver, now),
  )

  streak.totals_never_fall(due_outcomes(before, solver, now), due_outcomes(after, solver, now))
}

pub proof fn outcomes_ignore_others(one: State, other: State, solver: Str, now: Moment) {
  require access.differ_only_in_others(one, other, solver)

  claim released_dates(one, now) == released_dates(other, now)
  claim due_outcomes(one, solver, now) == due_outcomes(other, solver, now)
}
