// The tests that try every route. The scenes of each subject are in scenes/, and start the server
// by `with_server`.
import server/access_test { Customer }
import server/request_search
import server/scenarios { day, move_clock }
import ./scenes/helpers {
  appeal_days, ask_to_leave, event_on, log_in, publish_day, sign_up, titled, upload,
}

pub fn with_server(scenario: fn()) {
  scenarios.run(main, settings: ["EDITOR_NAME=chief", "EDITOR_PASSWORD=chief password"], scenario)
}

// Day 2 is overdue before anyone joins, so that there's a day to appeal while sessions are fresh.
fn with_missed_day(scenario: fn()) {
  with_server(() => {
    publish_day(log_in("chief"), 2)
    move_clock(day * 3)
    scenario()
  })
}

// The tests below find each route by themselves. If one can't make a request work, send it here.
fn set_up_customer(name: Str) -> Customer {
  _ = ask_to_leave(sign_up(name))  // The solver below takes the same name and password.
  (solver, spare, editor) = (sign_up(name), log_in(name), log_in("chief"))
  _ = editor.put("/puzzles/2027-03-01", titled)
  _ = upload(solver, [event_on(1, "finish", "08:00:00", device: name)])
  _ = appeal_days(solver, 1, 2, note: "{name} was ill.")
  Customer {
    people: [solver],
    staff: [editor],
    staff_only: [
      "PUT /puzzles/:date",
      "POST /puzzles/:date/withdraw",
      "POST /puzzles/:date/restore",
      "GET /puzzles/:date/difficulty",
      "/appeals/*",
      "/editors/*",
    ],
    leavers: [(spare, spare.new_request("POST", "/logout", ""))],
  }
}

test "each route keeps solvers apart" with scenarios {
  set_time_limit(5m)
  access_test.run(with_missed_day, set_up_customer, [:shared("GET /puzzles")])
}

test "no sequence of requests breaks a rule" (seed: request_search.Seed) with scenarios {
  request_search.run(with_missed_day, seed, set_up_customer)
}
