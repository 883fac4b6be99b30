// A solver's usual times, and the difficulty that's measured against them.
import server/scenarios { TestClient, becomes_true, day, move_clock }
import ../main { with_server }
import ./helpers {
  ask_to_leave, date_of, event_on, log_in, monday_solver, publish_day, publish_days, sign_up, solve,
  upload, wednesday, withdraw_day,
}

// A new solver, whose usual Wednesday is ten minutes.
fn wednesday_regular(name: Str) -> TestClient {
  solver = sign_up(name)
  _ = upload(solver, [21, 14, 7].flat_map(age => solve(wednesday - age, minutes: 10)))
  solver
}

test "a usual time comes from the last eight clean solves on the same weekday" with scenarios {
  with_server(() => {
    editor = log_in("chief")
    publish_days(editor, 1, 80)
    move_clock(day * 80)
    ann = monday_solver("ann", [99, 99, 1, 2, 3, 4, 5, 6, 7, 8, 9])
    _ = upload(ann, solve(65, minutes: 500))  // a Tuesday
    expect ann.get("/me/puzzles/{date_of(15)}").json_at("usual_ms") == "null"
    expect ann.get("/me/puzzles/{date_of(22)}").int_at("usual_ms") == 99 * 60_000

    last = "/me/puzzles/{date_of(71)}"
    expect ann.get(last).int_at("usual_ms") == 270_000
    expect ann.get(last).int_at("percent_of_usual") == 200

    // A hint and a withdrawal each take a solve out, and an older one comes back in.
    _ = upload(ann, [event_on(15, "hint", "08:00:30")])
    expect ann.get(last).int_at("usual_ms") == 330_000
    withdraw_day(log_in("chief"), 22)
    expect ann.get(last).int_at("usual_ms") == 390_000

    expect sign_up("bo").get("/me/pace").int_at("weekdays.0.timed_solves") == 0
    paces = ann.get("/me/pace")
    expect paces.json_at("weekdays.0")
      == `{"weekday":1,"timed_solves":9,"best_ms":180000,"usual_ms":390000}`
    expect paces.json_at("weekdays.6")
      == `{"weekday":7,"timed_solves":0,"best_ms":null,"usual_ms":null}`
  })
}

test "difficulty compares each solver with their own pace" with scenarios {
  with_server(() => {
    publish_days(log_in("chief"), 1, 22)
    move_clock(day * 22)
    (editor, path) = (log_in("chief"), "/puzzles/2027-03-22/difficulty")
    expect editor.get(path).json_at("percent_of_usual") == "null"

    _ = monday_solver("expert", [2, 2, 2, 4])
    _ = monday_solver("regular", [10, 9, 50, 15])
    _ = monday_solver("beginner", [60, 60, 60, 54])
    _ = monday_solver("steady", [7, 7, 7, 7])
    _ = monday_solver("quitter", [1, 1, 1])
    _ = upload(log_in("quitter"), solve(22)[..1])
    _ = upload(sign_up("newcomer"), solve(22, minutes: 300))
    helped = monday_solver("helped", [30, 30, 30, 2])
    _ = upload(helped, [event_on(22, "hint", "08:01:00")])
    expect editor.get(path).body
      == `{"date":"2027-03-22","started":7,"finished":6,"finished_with_hints":1,`
        + `"compared":4,"percent_of_usual":125}`

    // A solver who leaves takes their plays with them.
    expect ask_to_leave(log_in("beginner")).status() == 204
    expect becomes_true(1m, () => editor.get(path).int_at("percent_of_usual") == 150)

    expect helped.get(path).status() == 403
    expect editor.get("/puzzles/2027-03-23/difficulty").status() == 404
  })
}

test "a difficulty has no figure until three solvers are compared" with scenarios {
  with_server(() => {
    (editor, path) = (log_in("chief"), "/puzzles/{date_of(wednesday)}/difficulty")
    for age in [21, 14, 7, 0] { publish_day(editor, wednesday - age) }
    solvers = ["ann", "bo", "cy"].map(name => wednesday_regular(name))
    for who, (minutes, figure) in [(15, "null"), (10, "null"), (8, "100")] {
      _ = upload(solvers[who], solve(wednesday, minutes))
      expect editor.get(path).int_at("compared") == who + 1
      expect editor.get(path).json_at("percent_of_usual") == figure
      expect solvers[0].get("/me/puzzles/{date_of(wednesday)}").int_at("percent_of_usual") == 150
    }
  })
}
