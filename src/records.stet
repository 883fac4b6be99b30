// The routes that show solvers their own records. Each handler only passes its inputs to a view,
// which proofs/privacy_promises.stet shows to be blind to other solvers, so put any new logic
// in the view.
part proofs/privacy_promises, proofs/restoration_promises

import error
import json { Json }
import system
import time
import server/http { Request, SignedIn }
import server/private_rows { Private }
import server/verbs { Verbs }
import ./access { Solver }
import ./appeal { Appeal, AppealView }
import ./appeals
import ./calendar { Day }
import ./desk { PageSize, Paging }
import ./pace { WeekdayPace }
import ./play { Play }
import ./puzzle { Puzzle }
import ./state { AppealKey, database, PlayKey, State }
import ./timing

pub fn add_routes(edit router: http.Router<Text>) {
  router.read("GET /me/puzzles/:date", show_play)
  router.read("GET /me/streak", show_streak)
  router.read("GET /me/history", show_history)
  router.read("GET /me/pace", show_pace)
  router.read("GET /me/appeals", show_appeals)
}

data PlayView {
  date: time.Date,
  finished_at: Moment?,
  is_on_time: Bool,
  solving_ms: Int,
  is_time_complete: Bool,
  hints: Int,
  usual_ms: Int?,
  percent_of_usual: Int?,
}

PlayView is Json { writes_null = true }

fn show_play(caller: SignedIn<Text>, request: Request, date: time.Date) -> PlayView {
  now = Clock.now()
  error.found(
    database.read(request, state => play_view(state, access.solver_for(caller), date, now))
  )
}

fn play_view(state: State, solver: Solver, date: time.Date, now: Moment) -> PlayView? {
  if not state.is_released(date, now) { return none }
  play = solver.play(state, date)
  (timed, usual_ms) = (timing.of(play, date), pace.usual_ms(state, solver, date))
  PlayView {
    date,
    finished_at: play.shown_finish(puzzle.release(date)),
    is_on_time: play.is_on_time,
    solving_ms: timed.solving_ms,
    is_time_complete: timed.is_complete,
    hints: timed.hints,
    usual_ms,
    percent_of_usual: pace.compare(timed, usual_ms),
  }
}

data StreakView is Json { current: Int, longest: Int, grace_days: Int, solves_until_grace_day: Int }

fn show_streak(caller: SignedIn<Text>, request: Request) -> StreakView {
  now = Clock.now()
  database.read(request, state => streak_view(state, access.solver_for(caller), now))
}

fn streak_view(state: State, solver: Solver, now: Moment) -> StreakView {
  found = calendar.of(state, solver, now).streak
  StreakView {
    current: found.current,
    longest: found.longest,
    grace_days: found.grace_days,
    solves_until_grace_day: found.solves_until_grace(),
  }
}

pub data Wanted is http.Query { before: time.Date? = none, limit: PageSize = 50 }
data History is Json { days: List<Day> }

// Newest first. It shows a solver just where a streak broke, and where each grace day went.
fn show_history(caller: SignedIn<Text>, request: Request, wanted: Wanted) -> History {
  now = Clock.now()
  database.read(request, state => history_view(state, access.solver_for(caller), wanted, now))
}

fn history_view(state: State, solver: Solver, wanted: Wanted, now: Moment) -> History {
  page_of(calendar.of(state, solver, now).days, wanted)
}

fn page_of(take days: List<Day>, wanted: Wanted) -> History {
  if wanted.before is some(before) { days.retain(day => day.date < before) }
  History { days: days.last_items(wanted.limit).reversed() }
}

data Pace is Json { weekdays: List<WeekdayPace> }

fn show_pace(caller: SignedIn<Text>, request: Request) -> Pace {
  database.read(request, state => pace_view(state, access.solver_for(caller)))
}

fn pace_view(state: State, solver: Solver) -> Pace {
  claim result.weekdays.size == 7
  claim every i in 0..7 {
    pace.is_own_pace(result.weekdays[i], state, solver.id(), i + 1)
  }

  var weekdays = List<WeekdayPace>()
  for i in 0..7 { weekdays.push(pace.on_weekday(state, solver, i + 1)) }

  Pace { weekdays }
}

data AppealPage { appeals: List<AppealView>, next: Text? }
AppealPage is Json { writes_null = true }

// Newest first.
fn show_appeals(caller: SignedIn<Text>, request: Request, wanted: Paging) -> AppealPage {
  database.read(request, state => appeals_view(state, access.solver_for(caller), wanted))
}

fn appeals_view(state: State, solver: Solver, wanted: Paging) -> AppealPage {
  rows = state.appeals.all().under(solver.id()).reversed()
  page = rows.page(wanted.from, wanted.limit, max_bytes: system.no_limit, ((_, id), _) => {
    appeal_view(state, solver, id)
  })

  AppealPage { appeals: page.items, next: page.next }
}

fn appeal_view(state: State, solver: Solver, id: Str) -> AppealView? {
  found = try solver.appeal(state, id)
  found.view(id, appeals.status_of(state, solver, found))
}
