// These take generated steps on both the server and the model in ../model.tests, and compare them.
import json
import random
import server/scenarios { TestClient, day, move_clock }
import ../main { with_server }
import ../model { Action, Model }
import ../play { Kind }
import ./helpers {
  appeal_days, date_of, decide, event, listed, log_in, new_editor, sign_up, stakes, standing,
  titled, upload,
}

// The server and the model, which are told the same things.
type Pair {
  editor: TestClient,
  solvers: List<TestClient>,
  model: Model = Model {},
  appeal_ids: List<Text> = [],
}

fn Pair.new(names: [Str]) -> Pair {
  Pair { editor: log_in("chief"), solvers: names.map(name => sign_up(name)) }
}

fn Pair.publish(edit self, number: Int) {
  expect @editor.put("/puzzles/{date_of(number)}", titled).status() < 300
  @model.publish(date_of(number), Clock.now().ms())
}

fn Pair.withdraw(edit self, number: Int) {
  _ = @editor.post("/puzzles/{date_of(number)}/withdraw", "")
  @model.withdraw(date_of(number))
}

fn Pair.restore(edit self, number: Int) {
  status = @editor.post("/puzzles/{date_of(number)}/restore", "").status()
  expect status == if @model.puzzles.has(date_of(number)) { 200 } else { 404 }
  @model.restore(date_of(number))
}

// Uploads one batch. Each action comes with the number of its puzzle's day.
fn Pair.send(edit self, who: Int, batch: [(Int, Action)]) {
  var events = List<Text>(), accepted = 0
  for (number, action) in batch {
    events.push(event(number, action.kind.name, "{Moment.from_ms(action.at)}", action.device))
    if @model.receive(who, date_of(number), action, Clock.now().ms()) { accepted += 1 }
  }

  expect upload(@solvers[who], events).int_at("accepted") == accepted
}

fn Pair.appeal(edit self, who: Int, first: Int, last: Int) {
  reply = appeal_days(@solvers[who], first, last)
  expect reply.status() == @model.appeal(who, date_of(first), date_of(last), Clock.now().ms())
  if reply.status() == 201 { @appeal_ids.push(reply.text_at("id")) }
}

// The chief or else Ann decides this solver's latest appeal, if there is one.
fn Pair.decide(edit self, who: Int, is_by_ann: Bool, is_grant: Bool) {
  index = @model.appeals.find_last_where(it => it.solver == who) else return
  (verdict, status) = if is_grant { ("grant", "granted") } else { ("decline", "declined") }
  reply = decide(if is_by_ann { @solvers[0] } else { @editor }, @appeal_ids[index], verdict)
  expect reply.status()
    == @model.decide(if is_by_ann { 0 } else { none }, index, status, Clock.now().ms())
}

fn Pair.check_streaks(self) {
  for who, solver in @solvers {
    (streak, days) = @model.streak(who, Clock.now().ms())
    expect solver.get("/me/streak").body == json.encode(streak)
    expect solver.get("/me/history").json_at("days") == json.encode(days)
    expect solver.get("/me/history?before={date_of(10)}&limit=3").json_at("days")
      == json.encode(days.filter(it => it.date < date_of(10)).first_items(3))
  }
}

fn Pair.check_appeals(self) {
  now = Clock.now().ms()
  for who, solver in @solvers {
    (page, own) =
      (solver.get("/me/appeals"), @model.appeals.filter(it => it.solver == who).reversed())
    expect listed(page, "status") == own.map(it => @model.status(it, now))
    for i, made in own {
      expect page.json_at("appeals.{i}.dates") == json.encode(made.dates)
    }
  }

  page = @editor.get("/appeals")
  open = List
    .filled_by(@appeal_ids.size, i => i)
    .filter(i => @model.status(@model.appeals[i], now) == "open")
  expect listed(page, "id") == open.map(i => @appeal_ids[i])
  for place, index in open {
    (days, figures) = @model.entry(index, now)
    expect page.json_at("appeals.{place}.days") == json.encode(days)
    expect stakes(@editor, place) == figures
  }
}

// Ann uploads all at once. Bo sends the same events twice over, shuffled and in small batches.
// Monday's puzzle is overdue by then, and Tuesday's isn't.
fn check_plays_against_model(actions: [(Int, Action)], batch_size: Int, seed: u64) {
  var pair = Pair(["ann", "bo"])
  for number in 1..=2 { pair.publish(number) }
  move_clock(day * 2)
  pair.send(0, actions)
  var again = actions + actions, rng = random.new(seed)
  rng.shuffle(edit again)
  for batch in again.chunks(batch_size) { pair.send(1, batch) }

  for date in [date_of(1), date_of(2)] {
    reply = pair.solvers[0].get("/me/puzzles/{date}")
    expect pair.solvers[1].get("/me/puzzles/{date}").body == reply.body
    timed = model.timed(pair.model.actions(0, date), date)
    expect reply.json_at("finished_at")
      == json.encode(timed.finished_at.map(ms => Moment.from_ms(ms)))
    expect reply.json_at("is_on_time") == "{pair.model.is_on_time(0, date)}"
    expect reply.json_at("is_time_complete") == "{timed.is_complete}"
    expect reply.int_at("solving_ms") == timed.solving_ms and reply.int_at("hints") == timed.hints
  }
}

// A finish at this many milliseconds after the day's deadline.
fn finish_after_due(number: Int, ms: Int) -> (Int, Action) {
  (
    number,
    Action { device: "phone", kind: :finish, at: (date_of(number).start_of_day() + 36h).ms() + ms },
  )
}

type Attempt =
  | clean
  | skipped
  | hinted
  | unfinished
  | open_lost
  | paused_first
  | instant
  | finished_late
  | opened_early

fn attempt(how: Attempt, number: Int, ms: Int) -> List<(Int, Action)> {
  start = (date_of(number).start_of_day() + if how is :finished_late { day * 2 } else { 8h }).ms()
  events: List<(Kind, Int)> = match how {
    :clean | :finished_late => [(:open, 0), (:finish, ms)]
    :skipped => []
    :hinted => [(:open, 0), (:hint, 1), (:finish, ms)]
    :unfinished => [(:open, 0), (:pause, ms)]
    :open_lost => [(:open, 0), (:pause, ms), (:finish, 2 * ms + 1000)]
    :paused_first => [(:open, 0), (:pause, ms), (:finish, ms + 60)]
    :instant => [(:open, 0), (:finish, 0)]
    :opened_early => [(:open, (-23h).ms()), (:finish, ms)]
  }

  events.map(((kind, after)) => (number, Action { device: "phone", kind, at: start + after }))
}

// Twelve weeks of Mondays and Tuesdays, so that eight solves aren't always all of them.
fn day_in(cell: Int) -> Int { 1 + 7 * (cell / 2) + cell % 2 }

type Who = Int where 0 <= it <= 1
type Hours = Int where 1 <= it <= 30
type Tick = Int where -6 <= it <= 3
type BatchSize = Int where 1 <= it <= 6

type DayNumber = Int where 7 <= it <= 12
type Step = finish(Who, DayNumber) | finish_late(Who, DayNumber) | withdraw(DayNumber) | pass_a_day

// It's 09:00 on day 9 at first. Ann is a day short of a grace day, and Bo has one.
test "two solvers' streaks agree with a plain model" (steps: List<Step>) with scenarios {
  set_time_limit(120s)
  with_server(() => {
    var pair = Pair(["ann", "bo"]), today = 9
    for number in 1..=12 { pair.publish(number) }
    move_clock(day * 8)
    for who, last in [6, 8] {
      for number in 1..=last { pair.send(who, attempt(:clean, number, 300_000)) }
    }

    for step in steps {
      match step {
        :finish(who, number) => pair.send(who, attempt(:clean, number, 300_000))
        :finish_late(who, number) => pair.send(who, [finish_after_due(number, (day * 20).ms())])
        :withdraw(number) => pair.withdraw(number)
        :pass_a_day => if today < 15 {  // By then, every puzzle is overdue.
          move_clock(day)
          today += 1
        }
      }

      pair.check_streaks()
    }
  })
}

type Slot = Int where 8 <= it <= 13

type DeskStep =
  | publish(Slot)
  | withdraw(Slot)
  | restore(Slot)
  | finish(Who, Slot, Bool)
  | pass(Hours)

type DeskSteps = List<DeskStep> where it.size <= 20

// It's 09:30 on day 9 at first, and a week of solves has earned Ann a grace day. A later day may
// have no puzzle, or one that's published early or late. No step falls on the hour, as a limit
// does.
test "streaks and histories agree with the model, however puzzles are published" (
  planned: List<Slot>,
  steps: DeskSteps,
) with scenarios {
  set_time_limit(120s)
  with_server(() => {
    var pair = Pair(["ann", "bo"])
    for number in 1..=7 { pair.publish(number) }
    for number in Set.of(planned) { pair.publish(number) }
    move_clock(day * 8 + 30m)
    for who in 0..2 {
      pair.send(who, List.filled_by(7 - who, i => finish_after_due(7 - i, -1)))
    }

    for step in steps {
      match step {
        :publish(number) => pair.publish(number)
        :withdraw(number) => pair.withdraw(number)
        :restore(number) => pair.restore(number)
        :finish(who, number, is_late) =>
          pair.send(who, [finish_after_due(number, if is_late { 0 } else { -1 })])
        :pass(hours) => move_clock(1h * hours)
      }

      pair.check_streaks()
    }
  })
}

type Appealable = Int where 7 <= it <= 13
type Extent = Int where -1 <= it <= 14

type AppealStep =
  | appeal(Who, Appealable, Extent)
  | decide(Who, Bool, Bool)
  | finish(Who, Appealable, Bool)
  | withdraw(Appealable)
  | restore(Appealable)
  | pass(Hours)

// It's 09:30 on day 12 at first, when days 11 and 12 are pending. Ann, who is an editor, has a
// grace day and Bo hasn't. Each begins with an open appeal.
test "appeals, the queue and streaks agree with the model" (steps: List<AppealStep>)
    with scenarios {
  set_time_limit(120s)
  with_server(() => {
    var pair = Pair(["ann", "bo"])
    _ = new_editor(pair.editor, pair.solvers[0])
    for number in 1..=13 { pair.publish(number) }
    move_clock(day * 11 + 30m)
    for who, solved in [[1, 2, 3, 4, 5, 6, 7, 10], [1, 2, 3, 4, 5, 6, 9, 12]] {
      pair.send(who, solved.map(number => finish_after_due(number, -1)))
      pair.appeal(who, 7, 8)
    }

    for step in steps.first_items(14) {
      before = pair.solvers.map(solver => standing(solver))
      match step {
        :appeal(who, first, extent) => pair.appeal(who, first, Int(first) + extent)
        :decide(who, is_by_ann, is_grant) => pair.decide(who, is_by_ann, is_grant)
        :finish(who, number, is_late) =>
          pair.send(who, [finish_after_due(number, if is_late { 0 } else { -1 })])
        :withdraw(number) => pair.withdraw(number)
        :restore(number) => pair.restore(number)
        :pass(hours) => move_clock(1h * hours)
      }

      pair.check_streaks()
      pair.check_appeals()
      if step is :pass(_) { continue }
      for who, (current, longest, grace_days) in before {
        after = standing(pair.solvers[who])
        expect after.0 >= current and after.1 >= longest and after.2 >= grace_days
      }
    }
  })
}

type Drawn { is_tuesday: Bool, is_phone: Bool, kind: Kind, ms_after_due: Tick }

test "the order and repeats of uploads change neither a time nor whether it's on time" (
  drawn: List<Drawn>,
  batch_size: BatchSize,
  seed: u64,
) with scenarios {
  set_time_limit(120s)
  actions = drawn.first_items(16).map(it => {
    (number, finish) = finish_after_due(if it.is_tuesday { 2 } else { 1 }, it.ms_after_due)
    (
      number,
      Action { ..finish, kind: it.kind, device: if it.is_phone { "phone" } else { "tablet" } },
    )
  })

  with_server(() => check_plays_against_model(actions, batch_size, seed))
}

type Landmark = epoch | release | deadline

test "a play agrees with the model, whichever of its events are dated before the release" (
  drawn: List<(Bool, Kind, Landmark, Tick)>,
  batch_size: BatchSize,
  seed: u64,
) with scenarios {
  set_time_limit(120s)
  released = model.release(date_of(1))
  actions = drawn.first_items(16).map(((is_phone, kind, landmark, tick)) => {
    near = match landmark {
      :epoch => 0
      :release => released
      :deadline => released + 50h.ms()
    }

    (1, Action { device: if is_phone { "phone" } else { "tablet" }, kind, at: near - tick })
  })

  with_server(() => check_plays_against_model(actions, batch_size, seed))
}

type Cell = Int where 0 <= it <= 23

// Each solver has a speed of their own, and solves every puzzle cleanly but for those in `odd`.
// Some of the withdrawn puzzles are restored when half of the solvers have uploaded.
test "usual times and difficulty agree with the model" (
  odd: List<(Who, Cell, Attempt)>,
  withdrawn: List<(Cell, Bool)>,
  seed: u64,
) with scenarios {
  set_time_limit(120s)
  with_server(() => {
    move_clock(day * 90)
    var pair = Pair(["ann", "bo", "cy", "di"]), rng = random.new(seed)
    for cell in 0..24 { pair.publish(day_in(cell)) }
    for (cell, _) in withdrawn.first_items(8) { pair.withdraw(day_in(cell)) }
    for who, slowest in [9, 1000, 600_000, 50] {
      var batch = List<(Int, Action)>()
      for cell in 0..24 {
        how = odd.first_where(it => it.0 == who and it.1 == cell)?.2 else Attempt.clean
        batch.extend(attempt(how, day_in(cell), 1 + rng.below(slowest)))
      }

      pair.send(who, batch)
      if who == 1 {
        for (cell, is_restored) in withdrawn.first_items(8) {
          if is_restored { pair.restore(day_in(cell)) }
        }
      }

      for earlier in 0..=who {
        expect pair.solvers[earlier].get("/me/pace").json_at("weekdays")
          == json.encode(List.filled_by(7, i => pair.model.pace(earlier, i + 1)))
      }
    }

    for cell in 0..24 {
      date = date_of(day_in(cell))
      expect pair.editor.get("/puzzles/{date}/difficulty").body
        == json.encode(pair.model.difficulty(date))
      own = pair.solvers[0].get("/me/puzzles/{date}")
      expect own.json_at("usual_ms").to_int() == pair.model.usual_ms(0, date)
      expect own.json_at("percent_of_usual").to_int() == pair.model.percent_of_usual(0, date)
    }
  })
}
