// The steps that scenes share. A scene runs the real server on a simulated network, disk and clock,
// which starts on Monday 2027-03-01, just after 09:00 UTC.
import json
import time
import server/scenarios { Reply, TestClient, anonymous, as_user, day, move_clock }

// Scenes give a puzzle by the number of its day. Day 1 is the Monday on which the server starts.
pub fn date_of(number: Int) -> time.Date {
  time.Date { year: 2027, month: 3, day: 1 }.plus_days(number - 1) else panic("it's near 2027")
}

// 2027-01-06. Its puzzle was released at 10:00 UTC on the 5th, and is overdue from the start.
pub const wednesday = -53

pub fn sign_up(name: Str) -> TestClient {
  as_user(name).with_login(anonymous().post("/join", "name={name}&password={name}+password", :form))
}

pub fn log_in(name: Str) -> TestClient {
  as_user(name)
    .with_login(anonymous().post("/login", "name={name}&password={name}+password", :form))
}

pub fn new_editor(chief: TestClient, take member: TestClient) -> TestClient {
  expect chief.put("/editors/{member.name}", "").status() == 204
  member
}

pub fn ask_to_leave(member: TestClient) -> Reply {
  member.call("DELETE", "/me", json.object().put("password", "{member.name} password").finish())
}

pub const titled = `{"title":"Crossword"}`

pub fn publish_day(editor: TestClient, number: Int) {
  expect editor.put("/puzzles/{date_of(number)}", titled).status() == 201
}

pub fn publish_days(editor: TestClient, first: Int, last: Int) {
  for number in first..=last { publish_day(editor, number) }
}

pub fn withdraw_day(editor: TestClient, number: Int) {
  expect editor.post("/puzzles/{date_of(number)}/withdraw", "").status() == 200
}

// Returns the puzzle.
pub fn restore_day(editor: TestClient, number: Int) -> Reply {
  reply = editor.post("/puzzles/{date_of(number)}/restore", "")
  expect reply.status() == 200 and reply.json_at("is_withdrawn") == "false"
  reply
}

pub fn event(number: Int, kind: Str, at: Str, device: Str = "phone") -> Text {
  puzzle = "{date_of(number)}"
  json.object().put("puzzle", puzzle).put("device", device).put("kind", kind).put("at", at).finish()
}

// An event at this time in UTC on its puzzle's own date.
pub fn event_on(number: Int, kind: Str, time_of_day: Str, device: Str = "phone") -> Text {
  event(number, kind, "{date_of(number)}T{time_of_day}Z", device)
}

pub fn upload(solver: TestClient, events: [Text]) -> Reply {
  solver.post("/events", `{"events":[` + events.join(",") + "]}")
}

// The events of a solve that begins at 08:00 UTC on the puzzle's date.
pub fn solve(number: Int, minutes: Int = 5) -> List<Text> {
  opened = date_of(number).start_of_day() + 8h
  [event(number, "open", "{opened}"), event(number, "finish", "{opened + 1m * minutes}")]
}

pub fn upload_solves(solver: TestClient, numbers: [Int]) {
  expect upload(solver, numbers.flat_map(number => solve(number))).json_at("refused") == "[]"
}

// The current streak, the longest, and the grace days in hand.
pub fn standing(solver: TestClient) -> (Int, Int, Int) {
  reply = solver.get("/me/streak")
  (reply.int_at("current"), reply.int_at("longest"), reply.int_at("grace_days"))
}

// A day's outcome in the solver's history, and whether it cost a grace day.
pub fn day_of(solver: TestClient, number: Int) -> (Text, Bool) {
  history = solver.get("/me/history?before={date_of(number + 1)}&limit=1")
  (history.text_at("days.0.outcome"), history.json_at("days.0.spent_grace_day") == "true")
}

// The time of the solver's only solve, and whether it's complete. Either way the solve has to be on
// time and in their streak, but it's in their pace only if it's complete.
pub fn solved_time(solver: TestClient, number: Int) -> (Int, Bool) {
  (play, pace) = (solver.get("/me/puzzles/{date_of(number)}"), solver.get("/me/pace"))
  is_complete = play.json_at("is_time_complete") == "true"
  expect play.json_at("is_on_time") == "true"
  expect day_of(solver, number).0 == "solved" and standing(solver).0 == 1
  expect pace.int_at("weekdays.{date_of(number).weekday() - 1}.timed_solves")
    == if is_complete { 1 } else { 0 }
  (play.int_at("solving_ms"), is_complete)
}

// Days 1, 8, 15 and 22 have puzzles. It's then 09:00 on day `today`. Returns the chief.
pub fn set_up_mondays(today: Int) -> TestClient {
  editor = log_in("chief")
  for number in [1, 8, 15, 22] { publish_day(editor, number) }
  move_clock(day * (today - 1))
  editor
}

// A new solver, who has solved one Monday after another in these numbers of minutes.
pub fn monday_solver(name: Str, lengths: [Int]) -> TestClient {
  solver = sign_up(name)
  for week, minutes in lengths {
    expect upload(solver, solve(1 + 7 * week, minutes)).int_at("accepted") == 2
  }

  solver
}

// Days 1 to 13 have puzzles. It's then 13:00 on day 13, when day 12 is overdue. Returns the chief.
pub fn set_up_march() -> TestClient {
  editor = log_in("chief")
  publish_days(editor, 1, 13)
  move_clock(day * 12 + 4h)
  editor
}

// A new solver, who has solved days 1 to 12 on time apart from these.
pub fn missing(name: Str, missed: [Int]) -> TestClient {
  solver = sign_up(name)
  upload_solves(solver, List.filled_by(12, i => i + 1).filter(number => not missed.has(number)))
  solver
}

pub fn appeal_days(
  solver: TestClient,
  first: Int,
  last: Int,
  note: Str = "I was in hospital.",
) -> Reply {
  body = json.object().put("first", "{date_of(first)}").put("last", "{date_of(last)}")
  solver.post("/me/appeals", body.put("note", note).finish())
}

// Makes an appeal that has to be taken, and returns its id.
pub fn appealed(solver: TestClient, first: Int, last: Int) -> Text {
  appeal_days(solver, first, last).text_at("id")
}

const answered = `{"answer":"Get well soon."}`

pub fn decide(editor: TestClient, id: Str, verdict: Str) -> Reply {
  editor.post("/appeals/{id}/{verdict}", answered)
}

pub fn is_conflict(reply: Reply, code: Str) -> Bool {
  reply.status() == 409 and reply.text_at("error") == code
}

pub const no_appeals = `{"appeals":[],"next":null}`

// This field of each appeal on a page.
pub fn listed(page: Reply, field: Str) -> List<Text> {
  List.filled_by(page.int_at("appeals.size"), i => page.text_at("appeals.{i}.{field}"))
}

// An entry's streak, its streak if granted, and its days pardoned.
pub fn stakes(editor: TestClient, place: Int = 0) -> (Int, Int, Int) {
  page = editor.get("/appeals")
  (
    page.int_at("appeals.{place}.streak"),
    page.int_at("appeals.{place}.streak_if_granted"),
    page.int_at("appeals.{place}.days_pardoned"),
  )
}
