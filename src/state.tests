// These tests break each rule in `State.rules` on purpose. The routes never do, so nothing else
// would notice if a rule were weakened or removed.
import server/members
import ./appeal { Status }
import ./play { Event, Kind }
import ./puzzle { Window }

const monday = time.Date { year: 2027, month: 3, day: 1 }
const due = monday.start_of_day() + 36h

fn with_withdrawn_monday() -> State {
  var state = State {}
  state.puzzles.put(monday, Puzzle {
    title: "Crossword",
    published_at: Moment.epoch(),
    is_withdrawn: true,
  })

  state
}

// Returns whether the rules let this member make this edit, when Monday has a withdrawn puzzle.
fn is_allowed(user_id: Str, role: Int, make_edit: fn(edit State)) -> Bool {
  before = with_withdrawn_monday()
  var after = copy before, tx = saved_state.fake_tx(user_id, Moment.epoch(), role)
  make_edit(edit after)
  saved_state.run_rules(before, after, edit tx)
  tx.broken_rule is none
}

fn rename(edit state: State) {
  _ = state.puzzles.update(monday, entry => { entry.title = "Mini" })
}

test "only an editor changes a puzzle" {
  expect is_allowed("ed", editor_role, state => rename(edit state))
  expect not is_allowed("ann", 0, state => rename(edit state))
}

test "a puzzle's publication and withdrawal stay on record" {
  expect not is_allowed("ed", editor_role, state => state.puzzles.remove(monday))
  expect not is_allowed("ed", editor_role, state => {
    _ = state.puzzles.update(monday, entry => { entry.is_withdrawn = false })
  })

  expect not is_allowed("ed", editor_role, state => {
    _ = state.puzzles.update(monday, entry => { entry.published_at -= 1h })
  })
}

fn restore(edit state: State) {
  _ = state.puzzles.update(monday, entry => {
    entry.is_withdrawn = false
    entry.was_restored = true
  })
}

test "only an editor restores a puzzle" {
  expect is_allowed("ed", editor_role, state => restore(edit state))
  expect not is_allowed("ann", solver_role, state => restore(edit state))
}

test "a restored puzzle can't pass for one that was never withdrawn" {
  var before = with_withdrawn_monday(), tx = saved_state.fake_tx("ed", due, chief_role)
  restore(edit before)
  var after = copy before
  _ = after.puzzles.update(monday, entry => { entry.was_restored = false })
  saved_state.run_rules(before, after, edit tx)
  expect tx.broken_rule is not none
}

test "a puzzle is never backdated" {
  (tuesday, age) = (time.Date { ..monday, day: 2 }, each(0ms, 1ms))
  entry = Puzzle { title: "Mini", published_at: Moment.epoch() - age }
  expect is_allowed("ed", editor_role, state => state.puzzles.put(tuesday, entry)) == (age == 0ms)
}

fn add_play(edit state: State, solver: Str, owner: Str) {
  state.plays.put(play_key(solver, monday), Private(owner, Play()))
}

test "a solver changes only their own plays" {
  expect is_allowed("ann", 0, state => add_play(edit state, "ann", owner: "ann"))
  expect not is_allowed("ann", 0, state => add_play(edit state, "ann", owner: "bo"))
  expect not is_allowed("ed", editor_role, state => add_play(edit state, "ann", owner: "ann"))
}

test "a play is filed under its puzzle's weekday" {
  tuesday = time.Date { ..monday, day: 2 }
  key: PlayKey = each(("ann", 2, monday), ("ann", 2, tuesday))
  expect not is_allowed("ann", 0, state => state.plays.put(key, Private("ann", Play())))
}

fn event(kind: Kind, at: Moment) -> Event { Event { at, kind, device: "phone" } }

// The play that a route would save if it took `deadline` for Monday's.
fn played(
  events: [Event],
  deadline: Moment = due,
  release: Moment = due - 50h,
  arrived: Moment = due + 1000h,
) -> Play {
  var play = Play()
  for sent in events { _ = play.record(sent, Window { release, deadline }, arrived) }
  play
}

// Returns whether the rules let Ann replace her play of Monday's puzzle at `now`.
fn may_save(earlier: Play?, later: Play, now: Moment = due + 1000h) -> Bool {
  var before = with_withdrawn_monday(), tx = saved_state.fake_tx("ann", now)
  if earlier is some(play) {
    before.plays.put(play_key("ann", monday), Private("ann", play))
  }

  var after = copy before
  after.plays.put(play_key("ann", monday), Private("ann", later))
  saved_state.run_rules(before, after, edit tx)
  tx.broken_rule is none
}

test "a play is saved as on time just if its finish was" {
  earlier = each(none, some(Play()))
  (timely, late) = ([event(:finish, due - 1ms)], [event(:finish, due)])
  expect may_save(earlier, played(timely))
  expect may_save(earlier, played(late))
  expect not may_save(earlier, played(timely, deadline: due - 1h))
  expect not may_save(earlier, played(late, deadline: due + 1h))

  // It arrives before the deadline, so its own timestamp doesn't matter.
  expect may_save(earlier, played(late, arrived: due - 1ms), now: each(due - 1ms, due + 1h))
  expect not may_save(earlier, played(late), now: due - 1ms)

  // It didn't arrive before the deadline, or is said to arrive after it's saved.
  expect not may_save(earlier, played(late, deadline: due + 1h, arrived: due))
  expect not may_save(earlier, played(timely, arrived: due + 1ms), now: due)
}

test "a finish that a full play has no room for is held to the same rule" {
  hints = List.filled_by(1000, i => event(:hint, due - 1s * i))
  (timely, late) = (event(:finish, due - 1ms), event(:finish, due))
  expect may_save(played(hints), played(hints + [timely]))
  expect not may_save(played(hints), played(hints + [timely], deadline: due - 1h))
  expect not may_save(played(hints + [late]), played(hints))
}

test "a play loses neither its events nor its place in a streak" {
  (open, hint, finish) = (event(:open, due - 3m), event(:hint, due - 2m), event(:finish, due - 1m))
  solved = played([open, finish])
  expect may_save(solved, played([open, finish, hint]))
  expect not may_save(solved, played([finish]))
  expect not may_save(solved, played([hint, finish]))
  expect not may_save(solved, played([open, finish], deadline: due - 1h))
}

test "a solve's end moves no later, even if only a full play's record of it is left" {
  hints = List.filled_by(1000, i => event(:hint, due - 1s * i))
  (early, timely) = (event(:finish, Moment.epoch()), event(:finish, due - 1ms))
  expect may_save(played(hints + [timely]), played(hints + [timely, early]))
  expect not may_save(played(hints + [timely]), played(hints + [timely, early], release: due))
}

test "a play is deleted only once its solver has left" {
  var before = with_withdrawn_monday(), tx = saved_state.fake_tx("", due)
  ann = members.add_account(edit tx, "ann", members.no_password(), database).id
  add_play(edit before, ann, owner: ann)
  var after = copy before, as_ann = saved_state.fake_tx(ann, due)
  after.plays.remove(play_key(ann, monday))

  has_left = each(true, false)
  if not has_left { as_ann.members = tx.members }
  saved_state.run_rules(before, after, edit as_ann)
  expect (as_ann.broken_rule is none) == has_left
}

test "a change alters only a few plays" {
  count = each(25, 26)
  var before = State {}, tx = saved_state.fake_tx("ann", due)
  dates = List.filled_by(count, i => monday.plus_days(i) else panic("it's in 2027"))
  for date in dates {
    before.puzzles.put(date, Puzzle { title: "Crossword", published_at: due })
  }

  var after = copy before
  for date in dates {
    after.plays.put(play_key("ann", date), Private("ann", Play()))
  }

  saved_state.run_rules(before, after, edit tx)
  expect (tx.broken_rule is none) == (count == 25)
}

test "a chief's change has to leave the desk a chief" {
  var desk = saved_state.fake_tx("", due)
  (role, is_disabled) = (each(solver_role, editor_role, chief_role), each(false, true))
  other = members.add_account(edit desk, "bo", members.no_password(), database).id
  members.set_role(edit desk, other, role, members.allowed_by_app(), database)
  if is_disabled {
    members.disable(edit desk, other, members.allowed_by_app(), database)
  }

  var as_leaver = saved_state.fake_tx("ann", due, chief_role)
  as_leaver.members = desk.members
  saved_state.run_rules(State {}, State {}, edit as_leaver)
  expect (as_leaver.broken_rule is none) == (role == chief_role and not is_disabled)
}

const filed = Appeal { dates: [monday], note: "I was ill.", made_at: due }

fn with_status(status: Status) -> Appeal {
  if status is :open | :moot { return Appeal { ..filed, saved_status: status } }
  Appeal { ..filed, saved_status: status, answer: "Sorry.", decided_at: due }
}

// Returns whether the rules let this member replace Ann's appeal, and pardon these days by it.
fn may_appeal(
  user_id: Str,
  role: Int,
  earlier: Appeal?,
  later: Appeal,
  pardons: [(Text, time.Date)] = [],
) -> Bool {
  var before = State {}, tx = saved_state.fake_tx(user_id, due, role)
  if earlier is some(row) { before.appeals.put(("ann", "id"), Private("ann", row)) }
  var after = copy before
  after.appeals.put(("ann", "id"), Private("ann", later))
  for key in pardons { after.pardons.put(key, "id") }
  saved_state.run_rules(before, after, edit tx)
  tx.broken_rule is none
}

test "only its solver makes an appeal, which starts out open and isn't backdated" {
  status = each(Status.all)
  expect may_appeal("ann", editor_role, none, with_status(status)) == (status is :open)
  expect not may_appeal("ed", chief_role, none, with_status(status))
  expect not may_appeal("ann", solver_role, none, Appeal { ..filed, made_at: due - 1ms })
}

test "only another editor decides an appeal, and that's all that they change" {
  decided = with_status(each(:granted, :declined))
  expect may_appeal("ed", editor_role, filed, decided)
  expect not may_appeal("bo", solver_role, filed, decided)
  expect not may_appeal("ann", chief_role, filed, decided)
  for later in [
    with_status(:moot),
    Appeal { ..filed, answer: "Wait." },
    Appeal { ..decided, dates: [] },
    Appeal { ..decided, note: "I forgot." },
    Appeal { ..decided, decided_at: due - 1ms },
  ] {
    expect not may_appeal("ed", editor_role, filed, later)
  }
}

test "an appeal that's closed stays as it is" {
  (earlier, later) = (each(Status.all[1..]), each(Status.all))
  if earlier == later { return }
  expect not may_appeal(each("ann", "ed"), chief_role, with_status(earlier), with_status(later))
}

test "a day is pardoned only by the grant of its own solver's appeal of it" {
  (granted, tuesday) = (with_status(:granted), time.Date { ..monday, day: 2 })
  expect may_appeal("ed", editor_role, filed, granted, [("ann", monday)])
  expect not may_appeal("ed", editor_role, filed, granted, [("ann", tuesday)])
  expect not may_appeal("ed", editor_role, filed, granted, [("bo", monday)])
  expect not may_appeal("ed", editor_role, filed, with_status(:declined), [("ann", monday)])
  for unchanged in [filed, granted] {
    expect not may_appeal("ed", editor_role, unchanged, unchanged, [("ann", monday)])
  }
}

test "an appeal or a pardon is deleted only once its solver has left" {
  var before = State {}, tx = saved_state.fake_tx("", due)
  ann = members.add_account(edit tx, "ann", members.no_password(), database).id
  before.appeals.put((ann, "id"), Private(ann, with_status(:granted)))
  before.pardons.put((ann, monday), "id")
  (author, has_left) = (each(ann, "ed"), each(true, false))
  var after = copy before, change = saved_state.fake_tx(author, due, editor_role)
  if each(true, false) {
    after.appeals.remove((ann, "id"))
  } else {
    after.pardons.remove((ann, monday))
  }

  if not has_left { change.members = tx.members }
  saved_state.run_rules(before, after, edit change)
  expect (change.broken_rule is none) == (has_left and author == ann)
}

test "a removed member's rows are deleted, and nobody else's are" {
  var state = State {}, tx = saved_state.fake_tx("ann", Moment.epoch())
  for solver in ["ann", "bo"] {
    add_play(edit state, solver, owner: solver)
    state.appeals.put((solver, "id"), Private(solver, filed))
    state.pardons.put((solver, monday), "id")
  }

  for days in 1..250 {
    date = monday.plus_days(days) else panic("it's in 2027")
    state.plays.put(play_key("ann", date), Private("ann", Play()))
  }

  while state.remove_member(edit tx, "ann") {}
  expect state.plays.size() == 1 and state.plays.has(play_key("bo", monday))
  expect state.appeals.all().keys() == [("bo", "id")]
  expect state.pardons.all().keys() == [("bo", monday)]
}
