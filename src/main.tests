// These tests run the real server on a simulated network, disk and clock. It starts on Monday
// 2027-03-01, just after 09:00 UTC.
import json
import random
import tasks
import server/access_test { Customer }
import server/request_search
import server/scenarios {
  Reply, TestClient, anonymous, as_user, becomes_true, day, kill, move_clock, set_disk_fault, start,
  wait,
}
import server/two_worlds
import ./model { Action, Model }
import ./play { Kind }
import ./scenes/helpers {
  appeal_days, appealed, ask_to_leave, date_of, decide, event, event_on, listed, log_in,
  monday_solver, new_editor, publish_day, set_up_mondays, sign_up, solve, stakes, standing, titled,
  upload, withdraw_day,
}

pub fn with_server(scenario: fn()) {
  scenarios.run(main, settings: ["EDITOR_NAME=chief", "EDITOR_PASSWORD=chief password"], scenario)
}

// The server and the model, which are told the same things.
type Pair {
  editor: TestClient,
  solvers: List<TestClient>,
  model: Model = Model {},
  appeal_ids: List<Text> = [],
}

fn Pair.new(names: [Str]) -> Pair {
  Pair { editor: log_in("chief"), solvers: names.map(name => sign_up(name)) }
}

fn Pair.publish(edit self, number: Int) {
  expect @editor.put("/puzzles/{date_of(number)}", titled).status() < 300
  @model.publish(date_of(number), Clock.now().ms())
}

fn Pair.withdraw(edit self, number: Int) {
  _ = @editor.post("/puzzles/{date_of(number)}/withdraw", "")
  @model.withdraw(date_of(number))
}

fn Pair.restore(edit self, number: Int) {
  status = @editor.post("/puzzles/{date_of(number)}/restore", "").status()
  expect status == if @model.puzzles.has(date_of(number)) { 200 } else { 404 }
  @model.restore(date_of(number))
}

// Uploads one batch. Each action comes with the number of its puzzle's day.
fn Pair.send(edit self, who: Int, batch: [(Int, Action)]) {
  var events = List<Text>(), accepted = 0
  for (number, action) in batch {
    events.push(event(number, action.kind.name, "{Moment.from_ms(action.at)}", action.device))
    if @model.receive(who, date_of(number), action, Clock.now().ms()) { accepted += 1 }
  }

  expect upload(@solvers[who], events).int_at("accepted") == accepted
}

fn Pair.check_streaks(self) {
  for who, solver in @solvers {
    (streak, days) = @model.streak(who, Clock.now().ms())
    expect solver.get("/me/streak").body == json.encode(streak)
    expect solver.get("/me/history").json_at("days") == json.encode(days)
    expect solver.get("/me/history?before={date_of(10)}&limit=3").json_at("days")
      == json.encode(days.filter(it => it.date < date_of(10)).first_items(3))
  }
}

// A finish at this many milliseconds after the day's deadline.
fn finish_after_due(number: Int, ms: Int) -> (Int, Action) {
  (
    number,
    Action { device: "phone", kind: :finish, at: (date_of(number).start_of_day() + 36h).ms() + ms },
  )
}

type Who = Int where 0 <= it <= 1
type DayNumber = Int where 7 <= it <= 12
type Step = finish(Who, DayNumber) | finish_late(Who, DayNumber) | withdraw(DayNumber) | pass_a_day

// It's 09:00 on day 9 at first. Ann is a day short of a grace day, and Bo has one.
test "two solvers' streaks agree with a plain model" (steps: List<Step>) with scenarios {
  set_time_limit(120s)
  with_server(() => {
    var pair = Pair(["ann", "bo"]), today = 9
    for number in 1..=12 { pair.publish(number) }
    move_clock(day * 8)
    for who, last in [6, 8] {
      for number in 1..=last { pair.send(who, attempt(:clean, number, 300_000)) }
    }

    for step in steps {
      match step {
        :finish(who, number) => pair.send(who, attempt(:clean, number, 300_000))
        :finish_late(who, number) => pair.send(who, [finish_after_due(number, (day * 20).ms())])
        :withdraw(number) => pair.withdraw(number)
        :pass_a_day => if today < 15 {  // By then, every puzzle is overdue.
          move_clock(day)
          today += 1
        }
      }

      pair.check_streaks()
    }
  })
}

type Slot = Int where 8 <= it <= 13
type Hours = Int where 1 <= it <= 30

type DeskStep =
  | publish(Slot)
  | withdraw(Slot)
  | restore(Slot)
  | finish(Who, Slot, Bool)
  | pass(Hours)

type DeskSteps = List<DeskStep> where it.size <= 20

// It's 09:30 on day 9 at first, and a week of solves has earned Ann a grace day. A later day may
// have no puzzle, or one that's published early or late. No step falls on the hour, as a limit
// does.
test "streaks and histories agree with the model, however puzzles are published" (
  planned: List<Slot>,
  steps: DeskSteps,
) with scenarios {
  set_time_limit(120s)
  with_server(() => {
    var pair = Pair(["ann", "bo"])
    for number in 1..=7 { pair.publish(number) }
    for number in Set.of(planned) { pair.publish(number) }
    move_clock(day * 8 + 30m)
    for who in 0..2 {
      pair.send(who, List.filled_by(7 - who, i => finish_after_due(7 - i, -1)))
    }

    for step in steps {
      match step {
        :publish(number) => pair.publish(number)
        :withdraw(number) => pair.withdraw(number)
        :restore(number) => pair.restore(number)
        :finish(who, number, is_late) =>
          pair.send(who, [finish_after_due(number, if is_late { 0 } else { -1 })])
        :pass(hours) => move_clock(1h * hours)
      }

      pair.check_streaks()
    }
  })
}

fn Pair.appeal(edit self, who: Int, first: Int, last: Int) {
  reply = appeal_days(@solvers[who], first, last)
  expect reply.status() == @model.appeal(who, date_of(first), date_of(last), Clock.now().ms())
  if reply.status() == 201 { @appeal_ids.push(reply.text_at("id")) }
}

// The chief or else Ann decides this solver's latest appeal, if there is one.
fn Pair.decide(edit self, who: Int, is_by_ann: Bool, is_grant: Bool) {
  index = @model.appeals.find_last_where(it => it.solver == who) else return
  (verdict, status) = if is_grant { ("grant", "granted") } else { ("decline", "declined") }
  reply = decide(if is_by_ann { @solvers[0] } else { @editor }, @appeal_ids[index], verdict)
  expect reply.status()
    == @model.decide(if is_by_ann { 0 } else { none }, index, status, Clock.now().ms())
}

fn Pair.check_appeals(self) {
  now = Clock.now().ms()
  for who, solver in @solvers {
    (page, own) =
      (solver.get("/me/appeals"), @model.appeals.filter(it => it.solver == who).reversed())
    expect listed(page, "status") == own.map(it => @model.status(it, now))
    for i, made in own {
      expect page.json_at("appeals.{i}.dates") == json.encode(made.dates)
    }
  }

  page = @editor.get("/appeals")
  open = List
    .filled_by(@appeal_ids.size, i => i)
    .filter(i => @model.status(@model.appeals[i], now) == "open")
  expect listed(page, "id") == open.map(i => @appeal_ids[i])
  for place, index in open {
    (days, figures) = @model.entry(index, now)
    expect page.json_at("appeals.{place}.days") == json.encode(days)
    expect stakes(@editor, place) == figures
  }
}

type Appealable = Int where 7 <= it <= 13
type Extent = Int where -1 <= it <= 14

type AppealStep =
  | appeal(Who, Appealable, Extent)
  | decide(Who, Bool, Bool)
  | finish(Who, Appealable, Bool)
  | withdraw(Appealable)
  | restore(Appealable)
  | pass(Hours)

// It's 09:30 on day 12 at first, when days 11 and 12 are pending. Ann, who is an editor, has a
// grace day and Bo hasn't. Each begins with an open appeal.
test "appeals, the queue and streaks agree with the model" (steps: List<AppealStep>)
    with scenarios {
  set_time_limit(120s)
  with_server(() => {
    var pair = Pair(["ann", "bo"])
    _ = new_editor(pair.editor, pair.solvers[0])
    for number in 1..=13 { pair.publish(number) }
    move_clock(day * 11 + 30m)
    for who, solved in [[1, 2, 3, 4, 5, 6, 7, 10], [1, 2, 3, 4, 5, 6, 9, 12]] {
      pair.send(who, solved.map(number => finish_after_due(number, -1)))
      pair.appeal(who, 7, 8)
    }

    for step in steps.first_items(14) {
      before = pair.solvers.map(solver => standing(solver))
      match step {
        :appeal(who, first, extent) => pair.appeal(who, first, Int(first) + extent)
        :decide(who, is_by_ann, is_grant) => pair.decide(who, is_by_ann, is_grant)
        :finish(who, number, is_late) =>
          pair.send(who, [finish_after_due(number, if is_late { 0 } else { -1 })])
        :withdraw(number) => pair.withdraw(number)
        :restore(number) => pair.restore(number)
        :pass(hours) => move_clock(1h * hours)
      }

      pair.check_streaks()
      pair.check_appeals()
      if step is :pass(_) { continue }
      for who, (current, longest, grace_days) in before {
        after = standing(pair.solvers[who])
        expect after.0 >= current and after.1 >= longest and after.2 >= grace_days
      }
    }
  })
}

type Tick = Int where -6 <= it <= 3
type Drawn { is_tuesday: Bool, is_phone: Bool, kind: Kind, ms_after_due: Tick }
type BatchSize = Int where 1 <= it <= 6

// Ann uploads all at once. Bo sends the same events twice over, shuffled and in small batches.
// Monday's puzzle is overdue by then, and Tuesday's isn't.
fn check_plays_against_model(actions: [(Int, Action)], batch_size: Int, seed: u64) {
  var pair = Pair(["ann", "bo"])
  for number in 1..=2 { pair.publish(number) }
  move_clock(day * 2)
  pair.send(0, actions)
  var again = actions + actions, rng = random.new(seed)
  rng.shuffle(edit again)
  for batch in again.chunks(batch_size) { pair.send(1, batch) }

  for date in [date_of(1), date_of(2)] {
    reply = pair.solvers[0].get("/me/puzzles/{date}")
    expect pair.solvers[1].get("/me/puzzles/{date}").body == reply.body
    timed = model.timed(pair.model.actions(0, date), date)
    expect reply.json_at("finished_at")
      == json.encode(timed.finished_at.map(ms => Moment.from_ms(ms)))
    expect reply.json_at("is_on_time") == "{pair.model.is_on_time(0, date)}"
    expect reply.json_at("is_time_complete") == "{timed.is_complete}"
    expect reply.int_at("solving_ms") == timed.solving_ms and reply.int_at("hints") == timed.hints
  }
}

test "the order and repeats of uploads change neither a time nor whether it's on time" (
  drawn: List<Drawn>,
  batch_size: BatchSize,
  seed: u64,
) with scenarios {
  set_time_limit(120s)
  actions = drawn.first_items(16).map(it => {
    (number, finish) = finish_after_due(if it.is_tuesday { 2 } else { 1 }, it.ms_after_due)
    (
      number,
      Action { ..finish, kind: it.kind, device: if it.is_phone { "phone" } else { "tablet" } },
    )
  })

  with_server(() => check_plays_against_model(actions, batch_size, seed))
}

type Landmark = epoch | release | deadline

test "a play agrees with the model, whichever of its events are dated before the release" (
  drawn: List<(Bool, Kind, Landmark, Tick)>,
  batch_size: BatchSize,
  seed: u64,
) with scenarios {
  set_time_limit(120s)
  released = model.release(date_of(1))
  actions = drawn.first_items(16).map(((is_phone, kind, landmark, tick)) => {
    near = match landmark {
      :epoch => 0
      :release => released
      :deadline => released + 50h.ms()
    }

    (1, Action { device: if is_phone { "phone" } else { "tablet" }, kind, at: near - tick })
  })

  with_server(() => check_plays_against_model(actions, batch_size, seed))
}

type Attempt =
  | clean
  | skipped
  | hinted
  | unfinished
  | open_lost
  | paused_first
  | instant
  | finished_late
  | opened_early

type Cell = Int where 0 <= it <= 23

// Twelve weeks of Mondays and Tuesdays, so that eight solves aren't always all of them.
fn day_in(cell: Int) -> Int { 1 + 7 * (cell / 2) + cell % 2 }

fn attempt(how: Attempt, number: Int, ms: Int) -> List<(Int, Action)> {
  start = (date_of(number).start_of_day() + if how is :finished_late { day * 2 } else { 8h }).ms()
  events: List<(Kind, Int)> = match how {
    :clean | :finished_late => [(:open, 0), (:finish, ms)]
    :skipped => []
    :hinted => [(:open, 0), (:hint, 1), (:finish, ms)]
    :unfinished => [(:open, 0), (:pause, ms)]
    :open_lost => [(:open, 0), (:pause, ms), (:finish, 2 * ms + 1000)]
    :paused_first => [(:open, 0), (:pause, ms), (:finish, ms + 60)]
    :instant => [(:open, 0), (:finish, 0)]
    :opened_early => [(:open, (-23h).ms()), (:finish, ms)]
  }

  events.map(((kind, after)) => (number, Action { device: "phone", kind, at: start + after }))
}

// Each solver has a speed of their own, and solves every puzzle cleanly but for those in `odd`.
// Some of the withdrawn puzzles are restored when half of the solvers have uploaded.
test "usual times and difficulty agree with the model" (
  odd: List<(Who, Cell, Attempt)>,
  withdrawn: List<(Cell, Bool)>,
  seed: u64,
) with scenarios {
  set_time_limit(120s)
  with_server(() => {
    move_clock(day * 90)
    var pair = Pair(["ann", "bo", "cy", "di"]), rng = random.new(seed)
    for cell in 0..24 { pair.publish(day_in(cell)) }
    for (cell, _) in withdrawn.first_items(8) { pair.withdraw(day_in(cell)) }
    for who, slowest in [9, 1000, 600_000, 50] {
      var batch = List<(Int, Action)>()
      for cell in 0..24 {
        how = odd.first_where(it => it.0 == who and it.1 == cell)?.2 else Attempt.clean
        batch.extend(attempt(how, day_in(cell), 1 + rng.below(slowest)))
      }

      pair.send(who, batch)
      if who == 1 {
        for (cell, is_restored) in withdrawn.first_items(8) {
          if is_restored { pair.restore(day_in(cell)) }
        }
      }

      for earlier in 0..=who {
        expect pair.solvers[earlier].get("/me/pace").json_at("weekdays")
          == json.encode(List.filled_by(7, i => pair.model.pace(earlier, i + 1)))
      }
    }

    for cell in 0..24 {
      date = date_of(day_in(cell))
      expect pair.editor.get("/puzzles/{date}/difficulty").body
        == json.encode(pair.model.difficulty(date))
      own = pair.solvers[0].get("/me/puzzles/{date}")
      expect own.json_at("usual_ms").to_int() == pair.model.usual_ms(0, date)
      expect own.json_at("percent_of_usual").to_int() == pair.model.percent_of_usual(0, date)
    }
  })
}

const three_mondays: List<Int> = [4, 5, 6]  // In minutes. That's enough for a usual time.

const monday_paths: List<Text> = [
  "/me/puzzles/2027-03-01",
  "/me/puzzles/2027-03-22",
  "/puzzles/2027-03-01/difficulty",
  "/puzzles/2027-03-22/difficulty",
]

// This covers every route, including the two whose replies the access test can't judge.
test "nothing that Bo is sent depends on Ann's play" with scenarios {
  set_time_limit(120s)
  two_worlds.run(with_server, worlds => {
    _ = set_up_mondays(today: 22)
    (ann, bo) = (monday_solver("ann", three_mondays), monday_solver("bo", three_mondays))
    hint = event_on(1, "hint", "08:01:00")
    _ = worlds.secretly(
      owner: ann,
      outsiders: [bo, anonymous()],
      () => upload(ann, solve(22, minutes: 1) + [hint]),
    )
    _ = upload(bo, solve(22, minutes: 1)[..1] + [hint])
    _ = appeal_days(bo, 15, 22)
    worlds.also_get(monday_paths)
  })
}

test "an editor can't tell who solved a puzzle, when, or on what" with scenarios {
  set_time_limit(120s)
  two_worlds.run(with_server, worlds => {
    editor = set_up_mondays(today: 22)
    (ann, bo) = (monday_solver("ann", three_mondays), monday_solver("bo", three_mondays))
    for (name, minutes) in [("cy", 1), ("di", 9)] {  // So that the difficulty has a figure.
      _ = monday_solver(name, three_mondays + [minutes])
    }

    by_bo = solve(22).map(sent => sent.replace("phone", "tablet").replace("T08", "T07"))
    _ = worlds.secretly_either(
      owner: ann,
      outsiders: [editor],
      () => upload(ann, solve(22)),
      () => upload(bo, by_bo),
    )
    _ = appeal_days(editor, 15, 22)
    worlds.also_get(monday_paths)
  })
}

test "nothing that an editor is sent depends on how fast two solvers were" with scenarios {
  set_time_limit(120s)
  two_worlds.run(with_server, worlds => {
    editor = set_up_mondays(today: 22)
    (ann, bo) = (monday_solver("ann", three_mondays), monday_solver("bo", three_mondays))
    _ = upload(bo, solve(22))
    _ = worlds.secretly_either(
      owner: ann,
      outsiders: [editor],
      () => upload(ann, solve(22, minutes: 2)),
      () => upload(ann, solve(22, minutes: 20)),
    )
    _ = appeal_days(editor, 15, 22)
    worlds.also_get(monday_paths)
  })
}

// Days 5 and 9 are overdue. There are no others, since `two_worlds` tries each date on each route.
fn set_up_two_misses() -> (TestClient, TestClient) {
  editor = log_in("chief")
  for number in [5, 9] { publish_day(editor, number) }
  move_clock(day * 12)
  (editor, sign_up("ann"))
}

test "nothing that Bo is sent depends on Ann's appeals or pardons" with scenarios {
  set_time_limit(120s)
  two_worlds.run(with_server, worlds => {
    ((editor, ann), bo) = (set_up_two_misses(), sign_up("bo"))
    secret = worlds.secretly(owner: ann, outsiders: [bo, anonymous()], () => {
      _ = decide(editor, appealed(ann, 9, 9), "grant")
      appeal_days(ann, 5, 5)
    })

    _ = (appeal_days(bo, 5, 9), decide(bo, secret.text_at("id"), "grant"))
    worlds.also_get(["/me/appeals?limit=1"])
  })
}

test "an open appeal shows an editor no solving time, device or other finish" with scenarios {
  set_time_limit(120s)
  two_worlds.run(with_server, worlds => {
    (editor, ann) = set_up_two_misses()
    _ = appealed(ann, 5, 5)
    late = event(5, "finish", "2027-03-06T12:20:00Z")
    otherwise = (solve(5)[..1] + solve(9, minutes: 40)).map(sent => sent.replace("phone", "tablet"))
    _ = worlds.secretly_either(
      owner: ann,
      outsiders: [editor],
      () => upload(ann, [late] + solve(9)),
      () => upload(ann, [late] + otherwise),
    )
    _ = appeal_days(editor, 5, 5)
    worlds.also_get(["/puzzles/2027-03-05/difficulty", "/puzzles/2027-03-09/difficulty"])
  })
}

// The totals are the same either way, since they count a late finish too.
test "a closed appeal shows an editor nothing more" with scenarios {
  set_time_limit(120s)
  is_moot = each(false, true)
  two_worlds.run(with_server, worlds => {
    (editor, ann) = set_up_two_misses()
    id = appealed(ann, 5, 5)
    if is_moot { withdraw_day(editor, 5) } else { _ = decide(editor, id, "decline") }
    _ = worlds.secretly_either(
      owner: ann,
      outsiders: [editor],
      () => upload(ann, [5, 9].map(number => solve(number)[1])),
      () => upload(ann, [5, 9].map(number => solve(number, minutes: 2000)[1])),
    )
    _ = (decide(editor, id, "grant"), decide(editor, id, "decline"), appeal_days(editor, 5, 5))
  })
}

// Day 2 is overdue before anyone joins, so that there's a day to appeal while sessions are fresh.
fn with_missed_day(scenario: fn()) {
  with_server(() => {
    publish_day(log_in("chief"), 2)
    move_clock(day * 3)
    scenario()
  })
}

// The tests below find each route by themselves. If one can't make a request work, send it here.
fn set_up_customer(name: Str) -> Customer {
  _ = ask_to_leave(sign_up(name))  // The solver below takes the same name and password.
  (solver, spare, editor) = (sign_up(name), log_in(name), log_in("chief"))
  _ = editor.put("/puzzles/2027-03-01", titled)
  _ = upload(solver, [event_on(1, "finish", "08:00:00", device: name)])
  _ = appeal_days(solver, 1, 2, note: "{name} was ill.")
  Customer {
    people: [solver],
    staff: [editor],
    staff_only: [
      "PUT /puzzles/:date",
      "POST /puzzles/:date/withdraw",
      "POST /puzzles/:date/restore",
      "GET /puzzles/:date/difficulty",
      "/appeals/*",
      "/editors/*",
    ],
    leavers: [(spare, spare.new_request("POST", "/logout", ""))],
  }
}

test "each route keeps solvers apart" with scenarios {
  set_time_limit(5m)
  access_test.run(with_missed_day, set_up_customer, [:shared("GET /puzzles")])
}

test "no sequence of requests breaks a rule" (seed: request_search.Seed) with scenarios {
  request_search.run(with_missed_day, seed, set_up_customer)
}
