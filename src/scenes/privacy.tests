// Each of these runs the server twice, with one solver's play or appeals different, and expects the
// same replies for everyone who mustn't know. Rule 6 of NOTES.md says who that is.
import server/scenarios { TestClient, anonymous, day, move_clock }
import server/two_worlds
import ../main { with_server }
import ./helpers {
  appeal_days, appealed, decide, event, event_on, log_in, monday_solver, publish_day,
  set_up_mondays, sign_up, solve, upload, withdraw_day,
}

const three_mondays: List<Int> = [4, 5, 6]  // In minutes. That's enough for a usual time.

const monday_paths: List<Text> = [
  "/me/puzzles/2027-03-01",
  "/me/puzzles/2027-03-22",
  "/puzzles/2027-03-01/difficulty",
  "/puzzles/2027-03-22/difficulty",
]

// Days 5 and 9 are overdue. There are no others, since `two_worlds` tries each date on each route.
fn set_up_two_misses() -> (TestClient, TestClient) {
  editor = log_in("chief")
  for number in [5, 9] { publish_day(editor, number) }
  move_clock(day * 12)
  (editor, sign_up("ann"))
}

// This covers every route, including the two whose replies the access test can't judge.
test "nothing that Bo is sent depends on Ann's play" with scenarios {
  set_time_limit(120s)
  two_worlds.run(with_server, worlds => {
    _ = set_up_mondays(today: 22)
    (ann, bo) = (monday_solver("ann", three_mondays), monday_solver("bo", three_mondays))
    hint = event_on(1, "hint", "08:01:00")
    _ = worlds.secretly(
      owner: ann,
      outsiders: [bo, anonymous()],
      () => upload(ann, solve(22, minutes: 1) + [hint]),
    )
    _ = upload(bo, solve(22, minutes: 1)[..1] + [hint])
    _ = appeal_days(bo, 15, 22)
    worlds.also_get(monday_paths)
  })
}

test "an editor can't tell who solved a puzzle, when, or on what" with scenarios {
  set_time_limit(120s)
  two_worlds.run(with_server, worlds => {
    editor = set_up_mondays(today: 22)
    (ann, bo) = (monday_solver("ann", three_mondays), monday_solver("bo", three_mondays))
    for (name, minutes) in [("cy", 1), ("di", 9)] {  // So that the difficulty has a figure.
      _ = monday_solver(name, three_mondays + [minutes])
    }

    by_bo = solve(22).map(sent => sent.replace("phone", "tablet").replace("T08", "T07"))
    _ = worlds.secretly_either(
      owner: ann,
      outsiders: [editor],
      () => upload(ann, solve(22)),
      () => upload(bo, by_bo),
    )
    _ = appeal_days(editor, 15, 22)
    worlds.also_get(monday_paths)
  })
}

test "nothing that an editor is sent depends on how fast two solvers were" with scenarios {
  set_time_limit(120s)
  two_worlds.run(with_server, worlds => {
    editor = set_up_mondays(today: 22)
    (ann, bo) = (monday_solver("ann", three_mondays), monday_solver("bo", three_mondays))
    _ = upload(bo, solve(22))
    _ = worlds.secretly_either(
      owner: ann,
      outsiders: [editor],
      () => upload(ann, solve(22, minutes: 2)),
      () => upload(ann, solve(22, minutes: 20)),
    )
    _ = appeal_days(editor, 15, 22)
    worlds.also_get(monday_paths)
  })
}

test "nothing that Bo is sent depends on Ann's appeals or pardons" with scenarios {
  set_time_limit(120s)
  two_worlds.run(with_server, worlds => {
    ((editor, ann), bo) = (set_up_two_misses(), sign_up("bo"))
    secret = worlds.secretly(owner: ann, outsiders: [bo, anonymous()], () => {
      _ = decide(editor, appealed(ann, 9, 9), "grant")
      appeal_days(ann, 5, 5)
    })

    _ = (appeal_days(bo, 5, 9), decide(bo, secret.text_at("id"), "grant"))
    worlds.also_get(["/me/appeals?limit=1"])
  })
}

test "an open appeal shows an editor no solving time, device or other finish" with scenarios {
  set_time_limit(120s)
  two_worlds.run(with_server, worlds => {
    (editor, ann) = set_up_two_misses()
    _ = appealed(ann, 5, 5)
    late = event(5, "finish", "2027-03-06T12:20:00Z")
    otherwise = (solve(5)[..1] + solve(9, minutes: 40)).map(sent => sent.replace("phone", "tablet"))
    _ = worlds.secretly_either(
      owner: ann,
      outsiders: [editor],
      () => upload(ann, [late] + solve(9)),
      () => upload(ann, [late] + otherwise),
    )
    _ = appeal_days(editor, 5, 5)
    worlds.also_get(["/puzzles/2027-03-05/difficulty", "/puzzles/2027-03-09/difficulty"])
  })
}

// The totals are the same either way, since they count a late finish too.
test "a closed appeal shows an editor nothing more" with scenarios {
  set_time_limit(120s)
  is_moot = each(false, true)
  two_worlds.run(with_server, worlds => {
    (editor, ann) = set_up_two_misses()
    id = appealed(ann, 5, 5)
    if is_moot { withdraw_day(editor, 5) } else { _ = decide(editor, id, "decline") }
    _ = worlds.secretly_either(
      owner: ann,
      outsiders: [editor],
      () => upload(ann, [5, 9].map(number => solve(number)[1])),
      () => upload(ann, [5, 9].map(number => solve(number, minutes: 2000)[1])),
    )
    _ = (decide(editor, id, "grant"), decide(editor, id, "decline"), appeal_days(editor, 5, 5))
  })
}
