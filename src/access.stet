// Who may look inside a stored play or appeal. Handlers read them only through this module.
import time
import server/http
import server/private_rows { Private, Reader }
import server/saved_state { Tx }
import ./appeal { Appeal, AppealView, Message, Verdict }
import ./appeals
import ./difficulty { Difficulty, Tally }
import ./play { Play }
import ./checks/play_checks
import ./queue { Entry }
import ./state { AppealKey, PlayKey, State, date_in, play_key }

// The right to read one solver's plays and appeals.
pub check Solver { reader: Reader }

pub fn solver_for(caller: http.SignedIn<Text>) -> Solver {
  claim result.reader.owner == caller.id

  Solver { reader: private_rows.read_as(caller.id) }
}

pub fn writer_for(tx: Tx) -> Solver {
  claim result.reader.owner == tx.user_id

  Solver { reader: private_rows.read_as(tx.user_id) }
}

pub fn Solver.id(self) -> Str { @reader.owner }

// For claims: what's saved of a solver's play. It's empty if they haven't touched that puzzle.
pub spec fn saved_play(state: State, solver: Str, date: time.Date) -> Play {
  stored = state.plays.row(play_key(solver, date)) else return Play()
  stored.read(private_rows.read_as(solver)) else Play()
}

pub spec fn saved_appeal(state: State, solver: Str, id: Str) -> Appeal? {
  (try state.appeals.row((solver, id))).read(private_rows.read_as(solver))
}

pub spec fn differ_only_in_others(one: State, other: State, solver: Str) -> Bool {
  identical(one.puzzles, other.puzzles)
    and every key: PlayKey {
      key.0 != solver or identical(one.plays.row(key), other.plays.row(key))
    }
    and every date: time.Date {
      one.pardons.row((solver, date)) == other.pardons.row((solver, date))
    }
}

// The row has to come from under this solver's id.
pub fn Solver.open(self, stored: Private<Play>) -> Play {
  stored.read(@reader) else panic("a play is stored under its owner's id")
}

// The play is empty if the solver hasn't touched that puzzle.
pub fn Solver.play(self, state: State, date: time.Date) -> Play {
  claim identical(result, saved_play(state, @id(), date))

  @open(state.plays.get(play_key(@id(), date)) else return Play())
}

pub fn Solver.appeal(self, state: State, id: Str) -> Appeal? {
  claim identical(result, saved_appeal(state, @id(), id))

  stored = try state.appeals.get((@id(), id))
  stored.read(@reader) else panic("an appeal is stored under its owner's id")
}

// For the store's checks: whether the solver may save this row in place of that one.
pub fn Solver.may_replace(
  self,
  earlier: Private<Play>?,
  later: Private<Play>,
  date: time.Date,
  saved_at: Moment,
) -> Bool {
  after = later.read(@reader) else return false
  stored = earlier else return play_checks.may_follow(Play(), after, date, saved_at)
  play_checks.may_follow(stored.read(@reader) else return false, after, date, saved_at)
}

// The dates of the puzzles that the solver finished on time.
pub fn Solver.on_time_dates(self, state: State) -> Set<time.Date> {
  claim every date: time.Date {
    result.has(date) == saved_play(state, @id(), date).is_on_time
  }

  var dates = Set<time.Date>()
  for row in state.plays.all().under(@id()) {
    invariant every day: time.Date {
      dates.has(day)
        == (saved_play(state, @id(), day).is_on_time
          and _rest.rows_left().get(play_key(@id(), day)) is none)
    }

    date = date_in(row.key())
    if @open(row.value()).is_on_time { dates.add(date) }
  }

  dates
}

// An editor's way into all of a puzzle's plays, from which nothing but totals comes out.
pub fn difficulty_for(_: http.Staff<Text>, state: State, date: time.Date) -> Difficulty {
  var tally = Tally(date)
  for row in state.plays.all_with_key(it => it.date, date) {
    stored = row.value()
    solver = Solver { reader: private_rows.read_as(stored.owner) }
    tally.add(state, solver, solver.open(stored))
  }

  tally.difficulty()
}

// An editor's way into one solver's plays, from which nothing but an open appeal's entry comes out.
pub fn entry_for(
  _: http.Staff<Text>,
  state: State,
  key: AppealKey,
  name: Str,
  now: Moment,
) -> Entry? {
  queue.entry(state, Solver { reader: private_rows.read_as(key.0) }, key.1, name, now)
}

// An editor's way to answer an appeal. Unless it was open, nothing but a refusal comes out.
pub fn decision_for(
  _: http.Staff<Text>,
  edit state: State,
  tx: Tx,
  key: AppealKey,
  verdict: Verdict,
  answer: Message,
) -> AppealView {
  solver = Solver { reader: private_rows.read_as(key.0) }
  appeals.decide(edit state, tx, solver, key.1, verdict, answer)
}
