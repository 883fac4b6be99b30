// The routes that make and decide appeals, and where an appeal stands.
import error
import json { Json }
import time
import server/http { Request, Response, SignedIn, Staff }
import server/members { Members }
import server/private_rows { Private }
import server/saved_state { Tx }
import server/verbs { Verbs }
import ./access { Solver }
import ./appeal { Appeal, AppealView, Message, Status, Verdict }
import ./checks/appeal_checks
import ./calendar
import ./state { AppealKey, database, State }

const max_days = 14

pub fn add_routes(edit router: http.Router<Text>) {
  router.write("POST /me/appeals", send)
  router.write("POST /appeals/:id/grant", grant)
  router.write("POST /appeals/:id/decline", decline)
}

pub spec fn missed_among(
  state: State,
  solver: Str,
  dates: [time.Date],
  now: Moment,
) -> [time.Date] {
  dates.filter(date => calendar.due_outcome(state, solver, date, now) is :missed)
}

// It's undecided, and one of its days is still missed.
pub spec fn is_open(state: State, solver: Str, appeal: Appeal) -> Bool {
  appeal.saved_status is :open
    and missed_among(state, solver, appeal.dates, appeal.made_at).size > 0
}

// This goes by the time of the appeal, so that setting the clock back can't settle one.
pub fn still_missed(state: State, solver: Solver, appeal: Appeal) -> List<time.Date> {
  claim result == missed_among(state, solver.id(), appeal.dates, appeal.made_at)

  appeal.dates.filter(date => calendar.is_missed(state, solver, date, appeal.made_at))
}

// Being moot is worked out on each request, as a streak is, since one withdrawal may settle more
// appeals than a change could rewrite.
pub fn status_of(state: State, solver: Solver, appeal: Appeal) -> Status {
  claim (result is :open) == is_open(state, solver.id(), appeal)
  claim result == appeal.saved_status or (result is :moot and appeal.saved_status is :open)

  if appeal.saved_status is :open and still_missed(state, solver, appeal).is_empty() {
    :moot
  } else {
    appeal.saved_status
  }
}

pub data NewAppeal is Json { first: time.Date, last: time.Date, note: Message }

fn send(caller: SignedIn<Text>, request: Request, new: NewAppeal) -> Response {
  database.write(request, caller, (state, tx) => http.json_of(201, file(edit state, edit tx, new)))
}

pub fn file(edit state: State, edit tx: Tx, new: NewAppeal) -> AppealView {
  // What's saved and shown covers just the days of the range that are missed.
  claim if succeeds {
    result.dates == missed_among(old state, tx.user_id, new.first.through(new.last), tx.now)
      and 1 <= result.dates.size <= 14
      and access.saved_appeal(state, tx.user_id, result.id)?.dates == result.dates
  }

  claim every key: AppealKey {
    identical(state.appeals.row(key), (old state).appeals.row(key))
      or (access.saved_appeal(state, key.0, key.1) is some(saved)
        and appeal_checks.may_follow(
          access.saved_appeal(old state, key.0, key.1),
          saved,
          key.0,
          tx,
        ))
  }

  if not (0 <= Int(new.last.day_number()) - new.first.day_number() < max_days) {
    fail error.bad_request("The range from first to last must span 1 to 14 days.")
  }

  close_if_moot(edit state, tx)
  if state.appeals.find(it => it.open_for, tx.user_id) is not none {
    fail error.conflict("You already have an open appeal.", code: "appeal_open")
  }

  solver = access.writer_for(tx)
  dates =
    new.first.through(new.last).filter(date => calendar.is_missed(state, solver, date, tx.now))
  prove dates == missed_among(old state, tx.user_id, new.first.through(new.last), tx.now)
  if dates.is_empty() {
    fail error.conflict("You missed none of those days.", code: "nothing_missed")
  }

  (id, made) = (tx.new_id(), Appeal { dates, note: new.note, made_at: tx.now })
  state.appeals.insert((tx.user_id, id), Private(tx.user_id, made))
  made.view(id, :open)
}

// Saves the solver's open appeal as moot, if that's what it has become, so that the queue needn't
// pass over it any more.
pub fn close_if_moot(edit state: State, tx: Tx) {
  claim identical(state, State { ..old state, appeals: state.appeals })
  claim every key: AppealKey {
    identical(state.appeals.row(key), (old state).appeals.row(key))
      or (key.0 == tx.user_id
        and access.saved_appeal(old state, key.0, key.1) is some(earlier)
        and earlier.saved_status is :open
        and not is_open(old state, key.0, earlier)
        and access.saved_appeal(state, key.0, key.1) == Appeal { ..earlier, saved_status: :moot })
  }

  ((_, id), _) = state.appeals.find(it => it.open_for, tx.user_id) else return
  solver = access.writer_for(tx)
  found = solver.appeal(state, id) else panic("an appeal is indexed under its own solver")
  if found.saved_status is :open and status_of(state, solver, found) is :moot {
    state.appeals.put((tx.user_id, id), Private(tx.user_id, Appeal {
      ..found,
      saved_status: :moot,
    }))
  }
}

data Answer is Json { answer: Message }

fn grant(editor: Staff<Text>, request: Request, id: Str, sent: Answer) -> Response {
  respond(editor, request, id, :grant, sent.answer)
}

fn decline(editor: Staff<Text>, request: Request, id: Str, sent: Answer) -> Response {
  respond(editor, request, id, :decline, sent.answer)
}

fn respond(
  editor: Staff<Text>,
  request: Request,
  id: Str,
  verdict: Verdict,
  answer: Message,
) -> Response {
  // A repeated idempotency key skips the change, and mustn't show the appeal of someone who's left.
  everyone = database.members()
  _ = database.read(request, state => key_of(state, everyone, id))
  database.write(request, editor, (state, tx) => {
    key = key_of(state, tx.members, id)
    http.json_of(200, access.decision_for(editor, edit state, tx, key, verdict, answer))
  })
}

// A leaver's appeals are unknown at once, though it may take a while to delete them.
fn key_of(state: State, everyone: Members, id: Str) -> AppealKey {
  (key, _) = error.found(state.appeals.find(it => it.id, id))
  if everyone.get(key.0) is none { fail error.not_found() }
  key
}

pub fn decide(
  edit state: State,
  tx: Tx,
  solver: Solver,
  id: Str,
  verdict: Verdict,
  answer: Message,
) -> AppealView {
  // It's refused just if the appeal is unknown, is the editor's own, or isn't open.
  claim succeeds
    == (solver.id() != tx.user_id
      and access.saved_appeal(old state, solver.id(), id) is some(found)
      and is_open(old state, solver.id(), found))

  // It changes no play or puzzle, and so no pace or difficulty.
  claim identical(state.plays, old state.plays) and identical(state.puzzles, old state.puzzles)

  // A grant pardons each covered day that's still missed, and nothing else is pardoned.
  claim every who: Text, date: time.Date {
    calendar.has_pardon(state, who, date)
      == (calendar.has_pardon(old state, who, date)
        or (succeeds
          and verdict is :grant
          and who == solver.id()
          and access.saved_appeal(old state, who, id) is some(found)
          and missed_among(old state, who, found.dates, found.made_at).has(date)))
  }

  found = error.found(solver.appeal(state, id))
  if solver.id() == tx.user_id {
    fail error.forbidden("Another editor has to decide your appeal.")
  }

  if status_of(state, solver, found) is not :open {
    fail error.conflict("That appeal isn't open.", code: "not_open")
  }

  if verdict is :grant {
    pardon(edit state, solver.id(), still_missed(state, solver, found), id)
  }

  status: Status = if verdict is :grant { :granted } else { :declined }
  decided = Appeal { ..found, saved_status: status, answer, decided_at: tx.now }
  state.appeals.put((solver.id(), id), Private(solver.id(), decided))
  decided.view(id, status)
}

fn pardon(edit state: State, solver: Str, dates: [time.Date], id: Str) {
  for done, date in dates {
    invariant every key: (Text, time.Date) {
      if key.0 == solver and dates[..done].has(key.1) {
        state.pardons.row(key) is some(by_appeal) and by_appeal == id
      } else {
        state.pardons.row(key) == (old state).pardons.row(key)
      }
    }

    state.pardons.put((solver, date), id)
  }
}
