import server/saved_state
import ./batch { SentEvent }
import ./desk
import ./merging
import ./puzzle { Puzzle }

const monday = time.Date { year: 2027, month: 3, day: 1 }
const tuesday = time.Date { ..monday, day: 2 }

fn finish_of(date: time.Date) -> SentEvent {
  SentEvent { puzzle: date, device: "phone", kind: :finish, at: date.start_of_day() }
}

// No reply shows this, but the queue would get slower with every appeal that settled itself.
test "a solver's next upload takes their moot appeal out of the queue's index" {
  var state = State {}, tx = saved_state.fake_tx("ann", monday.start_of_day() + 100h)
  for date in [monday, tuesday] {
    state.puzzles.put(date, Puzzle { title: "Crossword", published_at: Moment.epoch() })
  }

  id = file(edit state, edit tx, NewAppeal { first: monday, last: tuesday, note: "I was ill." }).id
  _ = merging.merge(edit state, tx, [finish_of(monday)], tx.now)
  expect state.appeals.all_by(it => it.queue).count() == 1

  is_withdrawn = each(false, true)
  if is_withdrawn { _ = desk.mark_withdrawn(edit state, tuesday) }
  _ = merging.merge(
    edit state,
    tx,
    [finish_of(if is_withdrawn { monday } else { tuesday })],
    tx.now,
  )
  expect state.appeals.all_by(it => it.queue).count() == 0
  expect access.writer_for(tx).appeal(state, id)?.saved_status == :moot
}

// In a scene, the rows are deleted before a decision can arrive.
test "a leaver's appeal is unknown while its row is still there" {
  var state = State {}, tx = saved_state.fake_tx("", Moment.epoch())
  ann = members.add_account(edit tx, "ann", members.no_password(), database).id
  made = Appeal { dates: [monday], note: "I was ill.", made_at: tx.now }
  for (solver, id) in [(ann, "kept"), ("leaver", "left")] {
    state.appeals.put((solver, id), Private(solver, made))
  }

  expect key_of(state, tx.members, "kept") == (ann, "kept")
  expect key_of(state, tx.members, "left") fails error.Error { status: 404, .. }
}
