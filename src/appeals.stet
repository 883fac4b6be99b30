// The routes that make and decide appeals, and where an appeal stands.
import error
import json { Json }
import time
import server/http { Request, Response, SignedIn }
import server/private_rows { Private }
import server/saved_state { Tx }
import server/verbs { Verbs }
import ./access { Solver }
import ./appeal { Appeal, AppealView, Message, Status }
import ./calendar
import ./state { database, State }

const max_days = 14

pub fn add_routes(edit router: http.Router<Text>) { router.write("POST /me/appeals", send) }

// This goes by the time of the appeal, so that setting the clock back can't settle one.
pub fn still_missed(state: State, solver: Solver, appeal: Appeal) -> List<time.Date> {
  appeal.dates.filter(date => calendar.is_missed(state, solver, date, appeal.made_at))
}

// Being moot is worked out on each request, as a streak is, since one withdrawal may settle more
// appeals than a change could rewrite.
pub fn status_of(state: State, solver: Solver, appeal: Appeal) -> Status {
  if appeal.saved_status is :open and still_missed(state, solver, appeal).is_empty() {
    :moot
  } else {
    appeal.saved_status
  }
}

pub data NewAppeal is Json { first: time.Date, last: time.Date, note: Message }

fn send(caller: SignedIn<Text>, request: Request, new: NewAppeal) -> Response {
  database.write(request, caller, (state, tx) => http.json_of(201, file(edit state, edit tx, new)))
}

pub fn file(edit state: State, edit tx: Tx, new: NewAppeal) -> AppealView {
  if not (0 <= Int(new.last.day_number()) - new.first.day_number() < max_days) {
    fail error.bad_request("The range from first to last must span 1 to 14 days.")
  }

  close_if_moot(edit state, tx)
  if state.appeals.find(it => it.open_for, tx.user_id) is not none {
    fail error.conflict("You already have an open appeal.", code: "appeal_open")
  }

  solver = access.writer_for(tx)
  dates =
    new.first.through(new.last).filter(date => calendar.is_missed(state, solver, date, tx.now))
  if dates.is_empty() {
    fail error.conflict("You missed none of those days.", code: "nothing_missed")
  }

  (id, made) = (tx.new_id(), Appeal { dates, note: new.note, made_at: tx.now })
  state.appeals.insert((tx.user_id, id), Private(tx.user_id, made))
  made.view(id, :open)
}

// Saves the solver's open appeal as moot, if that's what it has become.
fn close_if_moot(edit state: State, tx: Tx) {
  ((_, id), _) = state.appeals.find(it => it.open_for, tx.user_id) else return
  solver = access.writer_for(tx)
  found = solver.appeal(state, id) else panic("an appeal is indexed under its own solver")
  if found.saved_status is :open and status_of(state, solver, found) is :moot {
    state.appeals.put((tx.user_id, id), Private(tx.user_id, Appeal {
      ..found,
      saved_status: :moot,
    }))
  }
}
