// What a solver's calendar is, in the terms of NOTES.md, and the promises that follow from that.
part of calendar

// The date of each released puzzle, in order.
spec fn released_dates(state: State, now: Moment) -> [time.Date] {
  state.puzzles.entries()
    .filter(((date, _)) => date.start_of_day() - 14h <= now)
    .map(((date, _)) => date)
}

spec fn due_outcome(state: State, solver: Str, date: time.Date, now: Moment) -> Outcome {
  if access.saved_play(state, solver, date).is_on_time { return :solved }
  entry = state.puzzles.row(date) else return :excused
  if entry.is_withdrawn or entry.published_at >= date.start_of_day() + 24h { return :excused }
  if now < date.start_of_day() + 36h { :pending } else { :missed }
}

spec fn due_outcomes(state: State, solver: Str, now: Moment) -> [Outcome] {
  released_dates(state, now).map(date => due_outcome(state, solver, date, now))
}

spec fn is_replay_of(found: Calendar, outcomes: [Outcome]) -> Bool {
  streak.agrees_with(found.streak, outcomes)
    and found.days.size == outcomes.size
    and every i in 0..outcomes.size {
      found.days[i].spent_grace_day == streak.is_bridged(outcomes, i)
    }
}
