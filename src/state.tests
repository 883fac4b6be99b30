// These tests break each rule in `State.rules` on purpose. The routes never do, so nothing else
// would notice if a rule were weakened or removed.

const monday = time.Date { year: 2027, month: 3, day: 1 }

// Returns whether the rules let this member make this edit, when Monday has a withdrawn puzzle.
fn is_allowed(user_id: Str, role: Int, make_edit: fn(edit State)) -> Bool {
  var before = State {}
  before.puzzles.put(monday, Puzzle {
    title: "Crossword",
    published_at: Moment.epoch(),
    is_withdrawn: true,
  })

  var after = copy before, tx = saved_state.fake_tx(user_id, Moment.epoch(), role)
  make_edit(edit after)
  saved_state.run_rules(before, after, edit tx)
  tx.broken_rule is none
}

fn rename(edit state: State) {
  _ = state.puzzles.update(monday, entry => { entry.title = "Mini" })
}

test "only an editor changes a puzzle" {
  expect is_allowed("ed", editor_role, state => rename(edit state))
  expect not is_allowed("ann", 0, state => rename(edit state))
}

test "a puzzle's publication and withdrawal are final" {
  expect not is_allowed("ed", editor_role, state => state.puzzles.remove(monday))
  expect not is_allowed("ed", editor_role, state => {
    _ = state.puzzles.update(monday, entry => { entry.is_withdrawn = false })
  })

  expect not is_allowed("ed", editor_role, state => {
    _ = state.puzzles.update(monday, entry => { entry.published_at -= 1h })
  })
}

fn add_play(edit state: State, solver: Str, owner: Str) {
  state.plays.put(play_key(solver, monday), Private(owner, Play()))
}

test "a solver changes only their own plays" {
  expect is_allowed("ann", 0, state => add_play(edit state, "ann", owner: "ann"))
  expect not is_allowed("ann", 0, state => add_play(edit state, "ann", owner: "bo"))
  expect not is_allowed("ed", editor_role, state => add_play(edit state, "ann", owner: "ann"))
}

test "a removed member's plays are deleted, and nobody else's are" {
  var state = State {}, tx = saved_state.fake_tx("ann", Moment.epoch())
  for solver in ["ann", "bo"] { add_play(edit state, solver, owner: solver) }
  for days in 1..250 {
    date = monday.plus_days(days) else panic("it's in 2027")
    state.plays.put(play_key("ann", date), Private("ann", Play()))
  }

  while state.remove_member(edit tx, "ann") {}
  expect state.plays.size() == 1 and state.plays.has(play_key("bo", monday))
}
