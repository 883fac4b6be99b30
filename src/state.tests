// These tests break each rule in `State.rules` on purpose. The routes never do, so nothing else
// would notice if a rule were weakened or removed.
import server/members
import ./appeal { Status }
import ./play { Event, Kind }
import ./puzzle { Window }

const monday = time.Date { year: 2027, month: 3, day: 1 }
const tuesday = time.Date { ..monday, day: 2 }
const due = monday.start_of_day() + 36h
const filed = Appeal { dates: [monday], note: "I was ill.", made_at: due }

fn change_by(user_id: Str, role: Int, now: Moment = due) -> Tx {
  saved_state.fake_tx(user_id, now, role)
}

// Returns whether the rules let this change make this edit.
fn is_allowed(take tx: Tx, before: State, make_edit: fn(edit State)) -> Bool {
  var after = copy before
  make_edit(edit after)
  saved_state.run_rules(before, after, edit tx)
  tx.broken_rule is none
}

// Adds a member, and returns their id.
fn join(edit tx: Tx, name: Str) -> Text {
  members.add_account(edit tx, name, members.no_password(), database).id
}

fn with_withdrawn_monday() -> State {
  var state = State {}
  state.puzzles.put(monday, Puzzle {
    title: "Crossword",
    published_at: Moment.epoch(),
    is_withdrawn: true,
  })

  state
}

fn rename(edit state: State) {
  _ = state.puzzles.update(monday, entry => { entry.title = "Mini" })
}

fn restore(edit state: State) {
  _ = state.puzzles.update(monday, entry => {
    entry.is_withdrawn = false
    entry.was_restored = true
  })
}

fn add_play(edit state: State, solver: Str, owner: Str) {
  state.plays.put(play_key(solver, monday), Private(owner, Play()))
}

fn event(kind: Kind, at: Moment) -> Event { Event { at, kind, device: "phone" } }

// The play that a route would save if it took `deadline` for Monday's.
fn played(
  events: [Event],
  deadline: Moment = due,
  release: Moment = due - 50h,
  arrived: Moment = due + 1000h,
) -> Play {
  var play = Play()
  for sent in events { _ = play.record(sent, Window { release, deadline }, arrived) }
  play
}

// Returns whether the rules let Ann replace her play of Monday's puzzle at `now`.
fn may_save(earlier: Play?, later: Play, now: Moment = due + 1000h) -> Bool {
  var before = with_withdrawn_monday()
  key = play_key("ann", monday)
  if earlier is some(play) { before.plays.put(key, Private("ann", play)) }
  is_allowed(change_by("ann", solver_role, now), before, state => {
    state.plays.put(key, Private("ann", later))
  })
}

fn with_status(status: Status) -> Appeal {
  if status is :open | :moot { return Appeal { ..filed, saved_status: status } }
  Appeal { ..filed, saved_status: status, answer: "Sorry.", decided_at: due }
}

// Returns whether the rules let this member replace Ann's appeal, and pardon these days by it.
fn may_appeal(
  user_id: Str,
  role: Int,
  earlier: Appeal?,
  later: Appeal,
  pardons: [(Text, time.Date)] = [],
) -> Bool {
  var before = State {}
  if earlier is some(row) { before.appeals.put(("ann", "id"), Private("ann", row)) }
  is_allowed(change_by(user_id, role), before, state => {
    state.appeals.put(("ann", "id"), Private("ann", later))
    for key in pardons { state.pardons.put(key, "id") }
  })
}

test "only an editor changes a puzzle" {
  before = with_withdrawn_monday()
  expect is_allowed(change_by("ed", editor_role), before, state => rename(edit state))
  expect not is_allowed(change_by("ann", solver_role), before, state => rename(edit state))
}

test "a puzzle's publication and withdrawal stay on record" {
  before = with_withdrawn_monday()
  expect not is_allowed(change_by("ed", editor_role), before, state => state.puzzles.remove(monday))
  expect not is_allowed(change_by("ed", editor_role), before, state => {
    _ = state.puzzles.update(monday, entry => { entry.is_withdrawn = false })
  })

  expect not is_allowed(change_by("ed", editor_role), before, state => {
    _ = state.puzzles.update(monday, entry => { entry.published_at -= 1h })
  })
}

test "only an editor restores a puzzle" {
  before = with_withdrawn_monday()
  expect is_allowed(change_by("ed", editor_role), before, state => restore(edit state))
  expect not is_allowed(change_by("ann", solver_role), before, state => restore(edit state))
}

test "a restored puzzle can't pass for one that was never withdrawn" {
  var before = with_withdrawn_monday()
  restore(edit before)
  expect not is_allowed(change_by("ed", chief_role), before, state => {
    _ = state.puzzles.update(monday, entry => { entry.was_restored = false })
  })
}

test "a puzzle is never backdated" {
  (tx, age) = (change_by("ed", editor_role), each(0ms, 1ms))
  entry = Puzzle { title: "Mini", published_at: tx.now - age }
  expect is_allowed(tx, with_withdrawn_monday(), state => state.puzzles.put(tuesday, entry))
    == (age == 0ms)
}

test "a solver changes only their own plays" {
  for (author, role, owner, is_own) in [
    ("ann", solver_role, "ann", true),
    ("ann", solver_role, "bo", false),
    ("ed", editor_role, "ann", false),
    ("ed", editor_role, "ed", false),
  ] {
    tx = change_by(author, role)
    expect is_allowed(tx, with_withdrawn_monday(), state => add_play(edit state, "ann", owner))
      == is_own
  }
}

test "a play is filed under its puzzle's weekday" {
  key: PlayKey = each(("ann", 2, monday), ("ann", 2, tuesday))
  expect not is_allowed(change_by("ann", solver_role), with_withdrawn_monday(), state => {
    state.plays.put(key, Private("ann", Play()))
  })
}

test "a play is saved as on time just if its finish was" {
  earlier = each(none, some(Play()))
  (timely, late) = ([event(:finish, due - 1ms)], [event(:finish, due)])
  expect may_save(earlier, played(timely))
  expect may_save(earlier, played(late))
  expect not may_save(earlier, played(timely, deadline: due - 1h))
  expect not may_save(earlier, played(late, deadline: due + 1h))

  // It arrives before the deadline, so its own timestamp doesn't matter.
  expect may_save(earlier, played(late, arrived: due - 1ms), now: each(due - 1ms, due + 1h))
  expect not may_save(earlier, played(late), now: due - 1ms)

  // It didn't arrive before the deadline, or is said to arrive after it's saved.
  expect not may_save(earlier, played(late, deadline: due + 1h, arrived: due))
  expect not may_save(earlier, played(timely, arrived: due + 1ms), now: due)
}

test "a finish that a full play has no room for is held to the same rule" {
  hints = List.filled_by(1000, i => event(:hint, due - 1s * i))
  (timely, late) = (event(:finish, due - 1ms), event(:finish, due))
  expect may_save(played(hints), played(hints + [timely]))
  expect not may_save(played(hints), played(hints + [timely], deadline: due - 1h))
  expect not may_save(played(hints + [late]), played(hints))
}

test "a play loses neither its events nor its place in a streak" {
  (open, hint, finish) = (event(:open, due - 3m), event(:hint, due - 2m), event(:finish, due - 1m))
  solved = played([open, finish])
  expect may_save(solved, played([open, finish, hint]))
  expect not may_save(solved, played([finish]))
  expect not may_save(solved, played([hint, finish]))
  expect not may_save(solved, played([open, finish], deadline: due - 1h))
}

test "a solve's end moves no later, even if only a full play's record of it is left" {
  hints = List.filled_by(1000, i => event(:hint, due - 1s * i))
  (early, timely) = (event(:finish, Moment.epoch()), event(:finish, due - 1ms))
  expect may_save(played(hints + [timely]), played(hints + [timely, early]))
  expect not may_save(played(hints + [timely]), played(hints + [timely, early], release: due))
}

test "a play is deleted only once its solver has left" {
  var before = with_withdrawn_monday(), desk = change_by("", solver_role)
  (ann, has_left) = (join(edit desk, "ann"), each(true, false))
  add_play(edit before, ann, owner: ann)

  var tx = change_by(ann, solver_role)
  if not has_left { tx.members = desk.members }
  expect is_allowed(tx, before, state => state.plays.remove(play_key(ann, monday))) == has_left
}

test "a change alters only a few plays" {
  count = each(25, 26)
  dates = List.filled_by(count, i => monday.plus_days(i) else panic("it's in 2027"))
  var before = State {}
  for date in dates {
    before.puzzles.put(date, Puzzle { title: "Crossword", published_at: due })
  }

  is_saved = is_allowed(change_by("ann", solver_role), before, state => {
    for date in dates {
      state.plays.put(play_key("ann", date), Private("ann", Play()))
    }
  })

  expect is_saved == (count == 25)
}

test "a chief's change has to leave the desk a chief" {
  var desk = change_by("", solver_role)
  (role, is_disabled) = (each(solver_role, editor_role, chief_role), each(false, true))
  other = join(edit desk, "bo")
  members.set_role(edit desk, other, role, members.allowed_by_app(), database)
  if is_disabled {
    members.disable(edit desk, other, members.allowed_by_app(), database)
  }

  var as_leaver = change_by("ann", chief_role)
  as_leaver.members = desk.members
  expect is_allowed(as_leaver, State {}, _ => {}) == (role == chief_role and not is_disabled)
}

test "only its solver makes an appeal, which starts out open and isn't backdated" {
  status = each(Status.all)
  expect may_appeal("ann", editor_role, none, with_status(status)) == (status is :open)
  expect not may_appeal("ed", chief_role, none, with_status(status))
  expect not may_appeal("ann", solver_role, none, Appeal { ..filed, made_at: due - 1ms })
}

test "only another editor decides an appeal, and that's all that they change" {
  decided = with_status(each(:granted, :declined))
  expect may_appeal("ed", editor_role, filed, decided)
  expect not may_appeal("bo", solver_role, filed, decided)
  expect not may_appeal("ann", chief_role, filed, decided)
  for later in [
    with_status(:moot),
    Appeal { ..filed, answer: "Wait." },
    Appeal { ..decided, dates: [] },
    Appeal { ..decided, note: "I forgot." },
    Appeal { ..decided, decided_at: due - 1ms },
  ] {
    expect not may_appeal("ed", editor_role, filed, later)
  }
}

test "an appeal that's closed stays as it is" {
  (earlier, later) = (each(Status.all[1..]), each(Status.all))
  if earlier == later { return }
  expect not may_appeal(each("ann", "ed"), chief_role, with_status(earlier), with_status(later))
}

test "a day is pardoned only by the grant of its own solver's appeal of it" {
  granted = with_status(:granted)
  expect may_appeal("ed", editor_role, filed, granted, [("ann", monday)])
  expect not may_appeal("ed", editor_role, filed, granted, [("ann", tuesday)])
  expect not may_appeal("ed", editor_role, filed, granted, [("bo", monday)])
  expect not may_appeal("ed", editor_role, filed, with_status(:declined), [("ann", monday)])
  for unchanged in [filed, granted] {
    expect not may_appeal("ed", editor_role, unchanged, unchanged, [("ann", monday)])
  }
}

test "an appeal or a pardon is deleted only once its solver has left" {
  var before = State {}, desk = change_by("", solver_role)
  ann = join(edit desk, "ann")
  before.appeals.put((ann, "id"), Private(ann, with_status(:granted)))
  before.pardons.put((ann, monday), "id")

  (author, has_left, is_appeal) = (each(ann, "ed"), each(true, false), each(true, false))
  var tx = change_by(author, editor_role)
  if not has_left { tx.members = desk.members }
  is_deleted = is_allowed(tx, before, state => {
    if is_appeal { state.appeals.remove((ann, "id")) } else { state.pardons.remove((ann, monday)) }
  })

  expect is_deleted == (has_left and author == ann)
}

test "a removed member's rows are deleted, and nobody else's are" {
  var state = State {}, tx = change_by("ann", solver_role)
  for solver in ["ann", "bo"] {
    add_play(edit state, solver, owner: solver)
    state.appeals.put((solver, "id"), Private(solver, filed))
    state.pardons.put((solver, monday), "id")
  }

  for days in 1..250 {
    date = monday.plus_days(days) else panic("it's in 2027")
    state.plays.put(play_key("ann", date), Private("ann", Play()))
  }

  while state.remove_member(edit tx, "ann") {}
  expect state.plays.size() == 1 and state.plays.has(play_key("bo", monday))
  expect state.appeals.all().keys() == [("bo", "id")]
  expect state.pardons.all().keys() == [("bo", monday)]
}
