// Rules 1 to 3 of NOTES.md, from end to end. Each function here makes a route's change to any saved
// data, and compares what a solver's streak and history say before and after it. Nothing calls
// them: `stet prove` shows that they always return true.
import time
import server/saved_state { Tx }
import ../access { Solver }
import ../appeal { Message, Verdict }
import ../appeals { NewAppeal }
import ../batch { SentEvent }
import ../calendar { Calendar }
import ../desk
import ../merging
import ../queue
import ../state { State }
import ../streak

// Nobody's streak suffers, whoever uploads and whatever they send.
pub fn no_upload_hurts(
  edit state: State,
  tx: Tx,
  events: [SentEvent],
  arrived: Moment,
  solver: Solver,
  now: Moment,
) -> Bool {
  require arrived <= tx.now

  claim result

  before = calendar.of(state, solver, now)
  _ = merging.merge(edit state, tx, events, arrived)
  after = calendar.of(state, solver, now)
  proof calendar.better_state_never_hurts(old state, state, solver.id(), now)
  is_no_worse(before, after)
}

// `events[finish]` is a finish that's dated or arrived before the deadline, for the puzzle that's
// at `day` in the solver's history. It may be saved at any time after that puzzle's release.
pub fn late_upload_counts(
  edit state: State,
  tx: Tx,
  events: [SentEvent],
  arrived: Moment,
  finish: Int,
  day: Int,
  now: Moment,
) -> Bool {
  require arrived <= tx.now

  claim result

  solver = access.writer_for(tx)
  before = calendar.of(state, solver, now)
  sent = events.get(finish) else return true
  if sent.kind is not :finish or min(sent.at, arrived) >= sent.puzzle.start_of_day() + 36h {
    return true
  }

  if before.days.get(day)?.date != sent.puzzle or not state.is_released(sent.puzzle, tx.now) {
    return true
  }

  _ = merging.merge(edit state, tx, events, arrived)
  after = calendar.of(state, solver, now)
  proof calendar.better_state_never_hurts(old state, state, solver.id(), now)
  spec (was, is_now) = (
    calendar.due_outcomes(old state, solver.id(), now),
    calendar.due_outcomes(state, solver.id(), now),
  )
  prove is_now[day] is :solved
  proof streak.credit_is_returned(was, is_now, day)

  // If the streak has broken since, the grace day goes to that miss, and not into the solver's
  // hand.
  is_owed = before.days[day].spent_grace_day and every i in day..before.days.size {
    before.days[i].outcome is not :missed or before.days[i].spent_grace_day
  }

  after.days[day].outcome is :solved
    and not after.days[day].spent_grace_day
    and (not is_owed or after.streak.grace_days > before.streak.grace_days)
}

// Nobody's streak suffers, and the puzzle is then nobody's miss. Only an unknown one is refused.
pub fn no_withdrawal_hurts(edit state: State, date: time.Date, solver: Solver, now: Moment) -> Bool
    fails nothing {
  claim result

  before = calendar.of(state, solver, now)
  _ = desk.mark_withdrawn(edit state, date) catch _ { return not state.puzzles.has(date) }
  after = calendar.of(state, solver, now)
  proof calendar.better_state_never_hurts(old state, state, solver.id(), now)
  is_no_worse(before, after)
    and after.days.all(
      day => day.date != date or (day.outcome is not :missed and not day.spent_grace_day)
    )
}

// Nobody's streak suffers, whoever appeals and whether or not it's refused.
pub fn no_appeal_hurts(
  edit state: State,
  edit tx: Tx,
  new: NewAppeal,
  solver: Solver,
  now: Moment,
) -> Bool fails nothing {
  claim result

  before = calendar.of(state, solver, now)
  _ = appeals.file(edit state, edit tx, new) catch _ {}
  after = calendar.of(state, solver, now)
  is_no_worse(before, after)
}

// Nobody's streak suffers, and nobody's but the appellant's changes at all.
pub fn no_decision_hurts(
  edit state: State,
  tx: Tx,
  appellant: Solver,
  id: Str,
  verdict: Verdict,
  answer: Message,
  solver: Solver,
  now: Moment,
) -> Bool fails nothing {
  claim result

  before = calendar.of(state, solver, now)
  _ = appeals.decide(edit state, tx, appellant, id, verdict, answer) catch _ {}
  after = calendar.of(state, solver, now)
  proof calendar.better_state_never_hurts(old state, state, solver.id(), now)
  is_no_worse(before, after) and (solver.id() == appellant.id() or after.streak == before.streak)
}

// Another editor can grant any appeal in the queue, and its solver then has the streak it foretold.
pub fn grant_does_as_foretold(
  edit state: State,
  tx: Tx,
  solver: Solver,
  id: Str,
  answer: Message,
  now: Moment,
) -> Bool fails nothing {
  claim result

  entry = queue.entry(state, solver, id, "", now) else return true
  _ = appeals.decide(edit state, tx, solver, id, :grant, answer) catch _ {
    return solver.id() == tx.user_id
  }

  prove access.saved_appeal(old state, solver.id(), id) is some(made)
    and calendar.due_outcomes(state, solver.id(), now) == calendar.outcomes_with_pardons(
      old state,
      solver.id(),
      appeals.missed_among(old state, solver.id(), made.dates, made.made_at),
      now,
    )
  calendar.of(state, solver, now).streak.current == entry.streak_if_granted
}

fn is_no_worse(before: Calendar, after: Calendar) -> Bool {
  after.streak.current >= before.streak.current
    and after.streak.longest >= before.streak.longest
    and after.streak.grace_days >= before.streak.grace_days
}
