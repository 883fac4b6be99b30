// Runs the built server, for what a simulation can't show: real sockets, files and sizes. The
// program's path is in PROGRAM, and its address in URL.
import exec
import json { Json }
import settings
import tasks
import time
import web

data Login is Json { name: Text, password: Text }
data Session is Json { token: Text }
data Event { puzzle: time.Date, device: Text, kind: Text, at: Moment }
data Batch is Json { events: List<Event> }
data Receipt is Json { accepted: Int }
data Streak is Json { current: Int, grace_days: Int }
data Play is Json { solving_ms: Int, is_on_time: Bool }
data Difficulty is Json { compared: Int, percent_of_usual: Int }

const day_count = 3650
const largest_batch = 500

// Starts the server, and waits until it says that it's ready.
fn start() -> exec.Child {
  program = settings.program("PROGRAM") else panic("PROGRAM isn't set")
  options = exec.Start {
    output: :pipe,
    error: :inherit,
    overrides: exec.any_environment(),
    settings: [
      exec.EnvVar { name: "EDITOR_NAME", value: "chief" },
      exec.EnvVar { name: "EDITOR_PASSWORD", value: "a long password" },
    ],
  }

  :started(server) = exec.start(program, options) else panic("the server didn't start")
  if Exec.stream(server, :output)?.next() is none { panic("the server didn't start") }
  server
}

fn signed_in(url: Url, path: Url, name: Str) -> web.Client {
  var api = web.Client { site: web.site(url) }
  token =
    api.post_json<Session>(path, json.encode(Login { name, password: "a long password" })).token
  api.auth = web.bearer_from_secret(copy token, url)
  api
}

fn event(puzzle: time.Date, kind: Str, second: Int) -> Event {
  Event { puzzle, device: "d".repeat(64), kind, at: puzzle.start_of_day() + 1s * second }
}

// Returns how many were accepted.
fn upload(solver: web.Client, events: [Event]) -> Int {
  var accepted = 0
  for chunk in events.chunks(largest_batch) {
    accepted += solver.post_json<Receipt>("/events", json.encode(Batch { events: chunk })).accepted
  }

  accepted
}

// One solver all but fills 500 plays, and then sends eight batches at once that each add to all of
// them. Another solver's finish mustn't have to wait for those.
fn check_crowding(crowder: web.Client, other: web.Client, today: time.Date) {
  dates = List.filled_by(largest_batch, age => today.plus_days(-age) else panic("it's a date"))
  for date in dates {
    _ = upload(crowder, List.filled_by(990, i => event(date, "hint", i)))
  }

  began = Clock.monotonic()
  (waited, accepted) = tasks.all(
    () => {
      _ = tasks.sleep(200ms)
      sent = Clock.monotonic()
      if upload(other, [event(today, "finish", 60)]) != 1 { panic("the finish was refused") }
      Clock.monotonic() - sent
    },
    () => tasks.map_index(8, i => upload(crowder, dates.map(date => event(date, "open", i)))),
  )

  took = Clock.monotonic() - began
  if accepted.sum() != 8 * largest_batch { panic("a large upload was refused") }
  if waited > took / 4 {
    panic("a finish waited {waited}, of the {took} that the crowd took")
  }
}

fn main() {
  url = settings.url("URL") else panic("URL isn't set")
  var server = start()
  (editor, ann, bo) = (
    signed_in(url, "/login", "chief"),
    signed_in(url, "/join", "ann"),
    signed_in(url, "/join", "bo"),
  )

  // Ann solves ten years of puzzles, and takes twice as long as usual over today's.
  today = time.date(Clock.now())
  var solves = List<Event>()
  for age in 0..day_count {
    date = today.plus_days(-age) else panic("ten years ago is a date")
    _ = editor.request("/puzzles/{date}", web.Request {
      method: "PUT",
      body: :json(`{"title":"Crossword"}`),
    })

    solves.extend([event(date, "open", 0), event(date, "finish", if age == 0 { 600 } else { 300 })])
  }

  if upload(ann, solves) != solves.size { panic("a solve was refused") }

  // Two others do the same for the last four weeks, so that today's difficulty has a figure.
  for name in ["eve", "flo"] { _ = upload(signed_in(url, "/join", name), solves[..2 * 28]) }

  // Bo's app sends more than one play can hold, and then the finish.
  flood = List.filled_by(1500, i => event(today, if i % 2 == 0 { "open" } else { "pause" }, i))
  if upload(bo, flood + [event(today, "finish", 2000)]) != 1001 { panic("the quota is wrong") }

  // Last week's puzzle is withdrawn and restored. Without it, Eve and Flo have no usual time.
  last_week = today.plus_days(-7) else panic("a week ago is a date")
  for action in ["withdraw", "restore"] {
    _ = editor.request("/puzzles/{last_week}/{action}", web.Request { method: "POST" })
  }

  _ = exec.stop(server, :kill, 0s)
  server = start()
  if ann.get_json<Streak>("/me/streak")
      != (Streak { current: day_count, grace_days: day_count / 7 }) {
    panic("Ann's streak is wrong")
  }

  if bo.get_json<Play>("/me/puzzles/{today}") != (Play { solving_ms: 500_000, is_on_time: true }) {
    panic("Bo's play is wrong")
  }

  difficulty = editor.get_json<Difficulty>("/puzzles/{today}/difficulty")
  if difficulty != (Difficulty { compared: 3, percent_of_usual: 200 }) {
    panic("the difficulty is wrong")
  }

  // Each of these fails unless it gets a 2xx.
  _ = ann.request("/me/pace", web.Request {})
  _ = ann.request("/me/history?limit=400", web.Request {})
  _ = ann.request("/puzzles?limit=400", web.Request {})
  _ = ann.request("/me/appeals?limit=400", web.Request {})
  _ = editor.request("/appeals?limit=400", web.Request {})
  check_crowding(signed_in(url, "/join", "cy"), signed_in(url, "/join", "di"), today)
  if exec.stop(server, :term, 10s) is not :exited(0) { panic("the server didn't stop cleanly") }
}
