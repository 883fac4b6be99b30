// The routes that show solvers their own records.
import error
import json { Json }
import time
import server/http { Request, SignedIn }
import server/verbs { Verbs }
import ./access
import ./state { database }
import ./timing

pub fn add_routes(edit router: http.Router<Text>) {
  router.read("GET /me/puzzles/:date", show_play)
}

data PlayView {
  date: time.Date,
  finished_at: Moment?,
  is_on_time: Bool,
  solving_ms: Int,
  is_time_complete: Bool,
  hints: Int,
}

PlayView is Json { writes_null = true }

fn show_play(caller: SignedIn<Text>, request: Request, date: time.Date) -> PlayView {
  now = Clock.now()
  database.read(request, state => {
    if not state.is_released(date, now) { fail error.not_found() }
    play = access.solver_for(caller).play(state, date)
    timed = timing.of(play)
    PlayView {
      date,
      finished_at: play.finished_at,
      is_on_time: play.is_on_time,
      solving_ms: timed.solving_ms,
      is_time_complete: timed.is_complete,
      hints: timed.hints,
    }
  })
}
